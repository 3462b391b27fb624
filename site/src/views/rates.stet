// The scoring rates of the selected play, beside the whole team's in the same situation. All play
// mixes situations, so there they stand alone.
import ../dashboard
import ../rules/events { Side }
import ../rules/measure { Measure }
import ../rules/tally { per_hundred }
import ../words

pub view Rates() {
  live total = dashboard.selected_tally
  live play = dashboard.chosen.situation.map(words.head_count)
  live evidence = dashboard.ends.possessions(@total)

  <section class="panel" id="rates">
    <header>
      <h2 aria-live="polite">{words.selection(dashboard.chosen)}</h2>
      if @total.seconds == 0 {
        <span class="badge warning">
          if @play is some(count) {
            "This never happened at {count}"
          } else {
            "This never happened"
          }
        </span>
      } else if @evidence < dashboard.chosen.minimum {
        <span class="badge warning">"Too few possessions to judge by"</span>
      } else if 0 < Measure.net.evidence(@total) < dashboard.chosen.minimum {
        // Uneven play is judged at one end, but both are shown here.
        <span class="badge warning">"Too few short-handed attacks to judge by"</span>
      }
    </header>
    <dl>
      <div id="time">
        <dt>"Time played"</dt>
        <dd><b>{words.duration(@total.seconds)}</b>" minutes"</dd>
        if per_hundred(@total.seconds, dashboard.whole_tally.seconds) is some(share) {
          <dd>"{share}% of all {@play else "play"}"</dd>
        }
        if dashboard.is_all_play and not dashboard.chosen.marks.is_empty() {
          <dd>"Pick a situation to compare with the team"</dd>
        }
      </div>
      <GoalRate side={:us}/>
      <GoalRate side={:them}/>
      <div id="difference">
        <dt>"Goal difference"</dt>
        if dashboard.is_all_play {
          <DifferenceInGoals difference={@total.goal_difference()}/>
        } else {
          <dd><b>{words.signed(@total.net_rate())}</b>" per 100 each way"</dd>
          if @total.net_rate() is none {
            <dd>"Needs play at both ends"</dd>
          } else {
            <dd>"Give or take {Measure.net.margin(@total).to_fixed(0)} for luck"</dd>
          }
          <AgainstTeam figure={:net}/>
        }
      </div>
    </dl>
  </section>
}

view GoalRate(side: Side) {
  live attack = dashboard.selected_tally.attack(side)

  <div id="goals-{side.name}">
    <dt>
      if side == :us { "Goals scored" } else { "Goals conceded" }
    </dt>
    <dd><b>{words.plain(@attack.goal_rate())}</b>" per 100 possessions"</dd>
    if @attack.possessions == 0 {
      <dd>"{if side == :us { "We" } else { "They" }} never had the ball"</dd>
    } else {
      <dd>
        "{@attack.goals.with_noun("goal", "goals")} in {@attack.possessions.with_noun("possession", "possessions")}"
      </dd>
      <dd>
        "{@attack.exclusions_earned.with_noun("exclusion", "exclusions")} {if side == :us { "earned" } else { "given away" }}"
      </dd>
    }
    <AgainstTeam figure={if side == :us { :scoring } else { :conceding }}/>
  </div>
}

// An exclusion splits an attack into two possessions, so over all play a difference per 100 could
// point the opposite way from the score.
view DifferenceInGoals(difference: Int?) {
  <dd>
    <b>{words.signed(difference)}</b>
    if difference is some(goals) {
      if goals.abs() == 1 { " goal" } else { " goals" }
    }
  </dd>
}

view AgainstTeam(figure: Measure) {
  live gain = dashboard.judged_by.against_team(
    figure, dashboard.selected_tally, dashboard.whole_tally, dashboard.chosen.minimum,
  )

  if not dashboard.chosen.marks.is_empty() and @gain is some(gain) {
    if gain == 0 {
      <dd>"Level with the team"</dd>
    } else if gain > 0 {
      <dd class="better">"{gain} better than the team"</dd>
    } else {
      <dd class="worse">"{-gain} worse than the team"</dd>
    }
  }
}
