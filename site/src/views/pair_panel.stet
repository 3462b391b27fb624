import ./four_ways { FourWays }
import ./pair_grid { PairGrid }
import ../dashboard
import ../rules/measure
import ../rules/pairs { Pair }
import ../rules/squad { Player }
import ../words

pub view PairPanel() {
  live pair = dashboard.chosen.pair
  live has_marks = not dashboard.chosen.marks.is_empty()
  live other_marks = @pair.other_marks(dashboard.chosen.marks)

  <section class="panel" id="pairs">
    <header>
      <hgroup>
        <h2>"Who works well together?"</h2>
        <p class="note">
          if dashboard.situation is some(situation) {
            judged_by = measure.for_situation(situation)
            "{judged_by.label} per 100 possessions at {words.head_count(situation)}. "
            if judged_by == :conceding { "Lower is better." } else { "Higher is better." }
          } else {
            "Time, goals and possessions in all play."
          }
          if @has_marks {
            " Each pair is filtered by the other players that you've marked."
          }
        </p>
      </hgroup>
      if @has_marks {
        <span class="badge primary">{words.selection(dashboard.chosen)}</span>
      }
    </header>
    <div class="halves">
      <PairGrid/>
      <div class="comparison">
        <div class="pickers">
          <PlayerSelect
            label="First player"
            player={@pair.first}
            partner={@pair.second}
            on.pick={dashboard.choose(it => it.pair = Pair { ..it.pair, first: value })}
          />
          "and"
          <PlayerSelect
            label="Second player"
            player={@pair.second}
            partner={@pair.first}
            on.pick={dashboard.choose(it => it.pair = Pair { ..it.pair, second: value })}
          />
        </div>
        <FourWays pair={@pair} sample={dashboard.whole.narrow(@other_marks)}/>
      </div>
    </div>
  </section>
}

// The partner can't be chosen, so the arrow keys pass over him and he stays in the pair.
view PlayerSelect(label: Str, player: Player, partner: Player, on.pick: Player) {
  <select aria-label={label} value={player} on.change={on.pick(value)}>
    for each in Player.all {
      <option value={each.name} disabled={each == partner}>"{each.cap} {each.full_name()}"</option>
    }
  </select>
}
