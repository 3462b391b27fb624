// One match from left to right, with a lane for each player. Across, a unit is a second, and down
// it's a tenth of a lane. The two lanes at the top have the goals.
import ./colors
import ../dashboard
import ../invent/season { Match }
import ../rules/events { Second, match_seconds, quarter_seconds }
import ../rules/possessions { Possession }
import ../rules/sample
import ../rules/squad { Player }
import ../words

const lane_height = 10
const goal_lanes = 2
const height = (goal_lanes + Player.all.size) * lane_height

fn top_of(player: Player) -> Int { (goal_lanes + player.cap - 1) * lane_height + 2 }

pub view RotaChart(played: Match, second: Second, on.seek: Second) {
  <div class="chart">
    <div class="names">
      <span>"Our goals"</span>
      <span>"Their goals"</span>
      for player in Player.all { <span>"{player.surname} "<b>"{player.cap}"</b></span> }
    </div>
    <svg
      id="rota"
      viewBox="0 0 {match_seconds} {height}"
      preserveAspectRatio="none"
      role="presentation"
      on.click={on.seek(
        (event.x / event.width * F64(match_seconds)).to_int_clamped(0, match_seconds - 1)
      )}
    >
      for possession in played.possessions key possession.from {
        <Stretch possession={possession}/>
      }
      <Incidents played={played}/>
      for quarter in 1..4 {
        <path class="quarter" d="M{quarter * quarter_seconds} 0 V{height}"/>
      }
      <path class="now" d="M{second} 0 V{height}"/>
    </svg>
    <input
      type="range"
      aria-label="Moment of the match"
      aria-valuetext={words.game_clock(second)}
      min="0"
      max={match_seconds - 1}
      value={second}
      on.input={on.seek(value)}
    />
    <div class="quarters">
      for quarter in 1..=4 { <span>"Q{quarter}"</span> }
    </div>
  </div>
}

view Stretch(possession: Possession) {
  live is_selected = sample.is_in(possession, dashboard.situation)
    and sample.fits(possession.water.lineup, dashboard.chosen.marks)

  <g class="stretch {colors.class_for(possession.situation())}" class.selected={@is_selected}>
    for player in possession.water.lineup {
      <rect x={possession.from} y={top_of(player)} width={possession.seconds()} height="6"/>
    }
  </g>
}

view Incidents(played: Match) {
  for index, exclusion in played.sheet.exclusions key index {
    if exclusion.who is :ours(player) {
      <rect
        class="exclusion"
        x={exclusion.second}
        y={top_of(player) + 2}
        width={played.sheet.seconds_served(exclusion)}
        height="2"
      />
    }
  }
  for shot in played.sheet.shots if shot.is_goal() key shot.second {
    <path
      class="goal {shot.who.side().name}"
      d="M{shot.second} {if shot.who.side() == :us { 5 } else { 15 }} h0.01"
    />
  }
}
