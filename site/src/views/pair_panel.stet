import ./four_ways { FourWays }
import ./pair_grid { PairGrid }
import ../dashboard
import ../rules/squad { Player }
import ../words

pub view PairPanel() {
  live pair = dashboard.chosen.pair
  live has_marks = not dashboard.chosen.marks.is_empty()
  live other_marks = @pair.other_marks(dashboard.chosen.marks)

  <section class="panel" id="pairs">
    <header>
      <hgroup>
        <h2>"Who works well together?"</h2>
        <p class="note">
          "{dashboard.judged_by.label} per 100 possessions at {words.head_count(dashboard.chosen.situation)}. "
          if dashboard.judged_by == :conceding { "Lower is better." } else { "Higher is better." }
          if @has_marks {
            " Each pair is filtered by the other players that you've marked."
          }
        </p>
      </hgroup>
      if @has_marks {
        <span class="badge primary">{words.selection(dashboard.chosen)}</span>
      }
    </header>
    <div class="halves">
      <PairGrid/>
      <div class="comparison">
        <div class="pickers">
          <PlayerSelect
            label="First player"
            player={@pair.first}
            on.pick={dashboard.choose(it => it.pair = it.pair.with_first(value))}
          />
          "and"
          <PlayerSelect
            label="Second player"
            player={@pair.second}
            on.pick={dashboard.choose(it => it.pair = it.pair.with_second(value))}
          />
        </div>
        <FourWays pair={@pair} sample={dashboard.whole.narrow(@other_marks)}/>
      </div>
    </div>
  </section>
}

view PlayerSelect(label: Str, player: Player, on.pick: Player) {
  <select aria-label={label} value={player} on.change={on.pick(value)}>
    for each in Player.all {
      <option value={each.name}>"{each.cap} {each.full_name()}"</option>
    }
  </select>
}
