// The scoring rates of the selected play, beside the whole team's in the same situation.
import ../dashboard
import ../rules/events { Side }
import ../rules/measure { Measure }
import ../rules/rates
import ../rules/sheet { Situation }
import ../rules/tally { Tally, per_hundred }
import ../words

pub view Rates() {
  live total = dashboard.selected_tally
  live warning = rates.warning(dashboard.situation, @total, dashboard.minimum)

  <section class="panel" id="rates">
    <header>
      <h2 aria-live="polite">{words.selection(dashboard.chosen)}</h2>
      if @warning is some(warning) {
        <span class="badge warning">{words.warning(warning, dashboard.situation)}</span>
      }
    </header>
    <dl>
      if dashboard.situation is some(situation) {
        <InSituation situation={situation} total={@total}/>
      } else {
        <OnAllPlay total={@total}/>
      }
    </dl>
  </section>
}

view InSituation(situation: Situation, total: Tally) {
  <TimePlayed seconds={total.seconds} play={words.head_count(situation)}/>
  <GoalRate side={:us}><AgainstTeam figure={:scoring}/></GoalRate>
  <GoalRate side={:them}><AgainstTeam figure={:conceding}/></GoalRate>
  <Difference>
    <dd><b>{words.signed(total.net_rate())}</b>" per 100 each way"</dd>
    if total.net_rate() is none {
      <dd>"Needs play at both ends"</dd>
    } else {
      <dd>"Give or take {Measure.net.margin(total).to_fixed(0)} for luck"</dd>
    }
    <AgainstTeam figure={:net}/>
  </Difference>
}

// All play mixes situations, so nothing is compared with the team. Its difference is in plain
// goals, since an exclusion splits an attack into two possessions, and so a net rate could point
// the opposite way from the score.
view OnAllPlay(total: Tally) {
  <TimePlayed seconds={total.seconds} play="play">
    if not dashboard.chosen.marks.is_empty() {
      <dd>"Pick a situation to compare with the team"</dd>
    }
  </TimePlayed>
  <GoalRate side={:us}/>
  <GoalRate side={:them}/>
  <Difference>
    <dd>
      <b>{words.signed(total.goal_difference())}</b>
      if total.goal_difference() is some(goals) {
        if goals.abs() == 1 { " goal" } else { " goals" }
      }
    </dd>
  </Difference>
}

view TimePlayed(seconds: Int, play: Str, children: view()) {
  <div id="time">
    <dt>"Time played"</dt>
    <dd><b>{words.duration(seconds)}</b>" minutes"</dd>
    if per_hundred(seconds, dashboard.whole_tally.seconds) is some(share) {
      <dd>"{share}% of all {play}"</dd>
    }
    children()
  </div>
}

view GoalRate(side: Side, children: view()) {
  live attack = dashboard.selected_tally.attack(side)

  <div id="goals-{side.name}">
    <dt>
      if side == :us { "Goals scored" } else { "Goals conceded" }
    </dt>
    <dd><b>{words.plain(@attack.goal_rate())}</b>" per 100 possessions"</dd>
    if @attack.possessions == 0 {
      <dd>"{if side == :us { "We" } else { "They" }} never had the ball"</dd>
    } else {
      <dd>
        "{@attack.goals.with_noun("goal", "goals")} in {@attack.possessions.with_noun("possession", "possessions")}"
      </dd>
      <dd>
        "{@attack.exclusions_earned.with_noun("exclusion", "exclusions")} {if side == :us { "earned" } else { "given away" }}"
      </dd>
    }
    children()
  </div>
}

view Difference(children: view()) {
  <div id="difference"><dt>"Goal difference"</dt>children()</div>
}

view AgainstTeam(figure: Measure) {
  live gain = rates.against_team(
    dashboard.situation, figure, dashboard.selected_tally, dashboard.whole_tally, dashboard.minimum,
  )

  if not dashboard.chosen.marks.is_empty() and @gain is some(gain) {
    if gain == 0 {
      <dd>"Level with the team"</dd>
    } else if gain > 0 {
      <dd class="better">"{gain} better than the team"</dd>
    } else {
      <dd class="worse">"{-gain} worse than the team"</dd>
    }
  }
}
