// What's said beside the shot charts.
import ./cap { Cap, Lineup }
import ./replay
import ./shot_mark { ShotMark }
import ../dashboard
import ../rules/attempts { Attempt }
import ../rules/credits { savers, scorers }
import ../rules/events { Outcome, Side }
import ../words

pub view Credits(shots: List<Attempt>, side: Side) {
  credits = if side == :us { scorers(shots) } else { savers(shots) }

  <p>
    if side == :us {
      <b>"Scorers"</b>" · goals / shots"
    } else {
      <b>"In goal"</b>" · saves / shots on target"
    }
  </p>
  <p class="note">"Pick a shot to see who was in the water."</p>
  <ul class="credits">
    for credit in credits {
      <li>
        <Cap player={credit.player}/>
        <small>{credit.player.surname}</small>
        <b>"{credit.made}/{credit.out_of}"</b>
      </li>
    }
  </ul>
}

pub view Legend(shots: List<Attempt>) {
  <ul class="legend">
    for outcome in Outcome.all {
      <li>
        <svg viewBox="-10 -10 20 20" aria-hidden="true">
          <ShotMark outcome={outcome} x={0} y={0} size={6.0}/>
        </svg>
        "{outcome.label} "<b>"{shots.count(each => each.shot.outcome == outcome)}"</b>
      </li>
    }
  </ul>
}

pub view ShotDetail(attempt: Attempt) {
  shot = attempt.shot
  shooter = if shot.who is :ours(player) { player.full_name() } else { "Opponent" }
  meters = F64(shot.from.right).hypot(F64(shot.from.out)) / 100.0
  opponent = dashboard.matches[attempt.round - 1].opponent

  <p><b>{shot.outcome.label}</b>" · {shooter}, from {meters.to_fixed(1)} m"</p>
  <p class="note">
    <button
      class="link"
      data-tip="Go to this moment"
      on.click={replay.go_to(attempt.round, shot.second)}
    >
      "Match {attempt.round}, {opponent} · {words.game_clock(shot.second)}"
    </button>
  </p>
  <Lineup players={attempt.lineup}/>
}
