// Every pair's rate together, colored by how it compares with the whole team's. Pairs aren't
// compared on all play, so there the grid has their minutes together.
import ./cap { Cap }
import ../dashboard
import ../rules/pairs { Pair }
import ../rules/squad { Player }
import ../rules/tally { Tally }
import ../words

// A pair that's this many goals per 100 from the team gets the deepest color.
const widest_gap = 15

pub view PairGrid() {
  live marks = dashboard.chosen.marks
  live totals = pairs.all_together(dashboard.whole, @marks)

  <div>
    <div class="grid" role="group" aria-label="Every pair together">
      <span></span>
      for player in Player.all { <Cap player={player}/> }
      for first in Player.all {
        <span class="player"><span class="surname">{first.surname}</span><b>"{first.cap}"</b></span>
        for second in Player.all {
          if first != second and @totals.get(Pair { first, second }) is some(total) {
            <Cell pair={Pair { first, second }} total={total}/>
          } else {
            <span></span>
          }
        }
      }
    </div>
    <p class="note key">
      if dashboard.is_all_play {
        <span>"Whole minutes together"</span>
        <span>"A dot is never together"</span>
      } else {
        <span>
          if dashboard.judged_by.rate(dashboard.whole_tally) is none {
            "Worse than the team"
          } else {
            "Worse than the team's {words.rate(dashboard.judged_by, dashboard.whole_tally)}"
          }
          <i></i>
          "Better"
        </span>
        <span>"A dot is too few possessions"</span>
      }
    </p>
  </div>
}

// The keyboard skips these 156 cells, since the two lists beside them choose the same pairs.
view Cell(pair: Pair, total: Tally) {
  live gap = dashboard.judged_by.gain(total, dashboard.whole_tally, dashboard.chosen.minimum)
  live rate = words.rate(dashboard.judged_by, total)
  live names = words.names([pair.first, pair.second])
  live spoken: Text = if dashboard.is_all_play {
    "{words.duration(total.seconds)} together"
  } else if @gap is none {
    "too few possessions"
  } else {
    @rate
  }

  <button
    class="plain cell"
    class.worse={(@gap else 0) < 0}
    id="pair-{pair.first.cap}-{pair.second.cap}"
    tabindex="-1"
    style.--depth="{100 * min((@gap else 0).abs(), widest_gap) / widest_gap}%"
    aria-label="{@names}: {@spoken}"
    aria-pressed={pair == dashboard.chosen.pair}
    data-tip="{@names}: {words.record(dashboard.ends, total)}"
    on.click={dashboard.choose(it => it.pair = pair)}
  >
    if dashboard.is_all_play and total.seconds > 0 {
      "{total.seconds / 60}"
    } else if @gap is none {
      "·"
    } else {
      {@rate}
    }
  </button>
}
