// One match second by second, which shows how the lineups were rebuilt.
import icons { Icon }
import ./cap { Lineup }
import ./colors
import ./rota_chart { RotaChart }
import ../dashboard
import ../invent/season { Match, Round }
import ../rules/events { Second, match_seconds }
import ../rules/squad { Player }
import ../words

const last_second = match_seconds - 1

// This is the match to replay while the page shows the whole season.
var round: Round = 1
var second: Second = 0
var is_playing = false

live shown_round = dashboard.chosen.round else @round
live played = dashboard.matches[@shown_round - 1]

task advance {
  run while @is_playing

  loop {
    await sleep(50ms)
    if @second == last_second { @is_playing = false } else { @second += 1 }
  }
}

fn toggle_playing() {
  if not @is_playing and @second == last_second { @second = 0 }
  @is_playing = not @is_playing
}

pub fn go_to(wanted_round: Round, wanted_second: Second) {
  (@round, @second, @is_playing) = (wanted_round, wanted_second, false)
  Window.focus("replay")
  Window.scroll_to("replay")
}

pub view Replay() {
  <section class="panel" id="replay" tabindex="-1">
    <header>
      <hgroup>
        <h2>"Second by second against {@played.opponent}"</h2>
        <p class="note">
          "Rebuilt from the substitutions and exclusions. The play that you've selected is in full color."
        </p>
      </hgroup>
      if dashboard.chosen.round is none {
        <select aria-label="Match to replay" value={edit @round}>
          for each in dashboard.matches {
            <option value="{each.round}">{words.match_title(each)}</option>
          }
        </select>
      }
      <button class="primary" on.click={toggle_playing()}>
        if @is_playing {
          <Icon name={icons.pause}/>"Pause"
        } else {
          <Icon name={icons.play}/>"Play"
        }
      </button>
    </header>
    <Scoreboard shown={@played} now={@second}/>
    <RotaChart played={@played} second={@second} on.seek={@second = value}/>
    <p class="note key">
      <span class="play-even">"Even play"</span>
      <span class="play-extra">"Extra player"</span>
      <span class="play-down">"Player down"</span>
      <span class="serving">"Serving an exclusion"</span>
    </p>
  </section>
}

view Scoreboard(shown: Match, now: Second) {
  sheet = shown.sheet
  possession = shown.possessions.first_where(each => each.covers(now))
    else panic("every second is in a possession")
  situation = possession.situation()
  barred =
    Player.all.filter(player => sheet.is_excluded(player, now) or sheet.has_fouled_out(player, now))

  <div class="moment">
    <div class="board {colors.class_for(situation)}">
      <b>"{sheet.score_at(:us, now)}–{sheet.score_at(:them, now)}"</b>
      <span>{words.game_clock(now)}</span>
      <span>
        "{words.head_count(situation)}, {if possession.side == :us { "our" } else { "their" }} ball"
      </span>
    </div>
    <div id="in-water"><h3>"In the water"</h3><Lineup players={possession.water.lineup}/></div>
    <div id="excluded">
      <h3>"Excluded or fouled out"</h3>
      if barred.is_empty() {
        <p class="note">"None of ours"</p>
      } else {
        <Lineup players={barred}/>
      }
    </div>
  </div>
}
