import icons { Icon }
import ../dashboard
import ../invent/season { Round }
import ../rules/squad
import ../words

pub view Masthead() {
  <header>
    <div class="inside dark">
      <hgroup>
        <h1>"Lineup Splits"</h1>
        <p>"{squad.club} water polo · invented season {dashboard.chosen.season}"</p>
      </hgroup>
      <select
        aria-label="Match"
        value={Int(dashboard.chosen.round else 0)}
        on.change={dashboard.choose(it => it.round = Round.of(value))}
      >
        <option value="0">"All {dashboard.matches.size} matches"</option>
        for played in dashboard.matches {
          <option value="{played.round}">{words.match_title(played)}</option>
        }
      </select>
      <button on.click={dashboard.choose(it => it.season = it.season +% 1)}>
        <Icon name={icons.dices}/>"Another season"
      </button>
    </div>
  </header>
}
