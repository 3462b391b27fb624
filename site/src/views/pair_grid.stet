// A heat map of every pair's play together.
import ./cap { Cap }
import ../dashboard
import ../rules/measure { Measure }
import ../rules/pairs { Pair }
import ../rules/squad { Player }
import ../rules/tally { Tally }
import ../words

// A pair that's this many goals per 100 from the team gets the deepest color.
const widest_gap = 15

const dot = "·"

// What one cell has. Its color comes from `gain`, which is over the whole team.
data Figure { shown: Text, spoken: Text, gain: Int = 0 }

// All that differs between a situation and all play.
data HeatMap { figures: Map<Pair, Figure>, caption: Text, has_colors: Bool, dot_means: Text }

// Pairs aren't compared on all play, so it has their minutes together.
fn on_all_play(totals: Map<Pair, Tally>) -> HeatMap {
  figures = for_each_pair(totals, total => {
    Figure {
      shown: if total.seconds > 0 { "{total.seconds / 60}" } else { dot },
      spoken: "{words.duration(total.seconds)} together",
    }
  })

  HeatMap {
    figures,
    caption: "Whole minutes together",
    has_colors: false,
    dot_means: "never together",
  }
}

// Each pair's rate is colored by how it compares with the whole team's.
fn in_situation(judged_by: Measure, totals: Map<Pair, Tally>) -> HeatMap {
  (team, minimum) = (dashboard.whole_tally, dashboard.minimum)
  figures = for_each_pair(totals, total => {
    gain = judged_by.gain(total, team, minimum)
      else return Figure { shown: dot, spoken: "too few possessions" }
    rate = words.rate(judged_by, total)
    Figure { shown: rate, spoken: rate, gain }
  })

  caption: Text = if judged_by.rate(team) is none {
    "Worse than the team"
  } else {
    "Worse than the team's {words.rate(judged_by, team)}"
  }

  HeatMap { figures, caption, has_colors: true, dot_means: "too few possessions" }
}

fn for_each_pair(totals: Map<Pair, Tally>, figure: fn(Tally) -> Figure) -> Map<Pair, Figure> {
  Map.of(totals.keys(), pair => (pair, figure(totals[pair])))
}

pub view PairGrid() {
  live marks = dashboard.chosen.marks
  live totals = pairs.all_together(dashboard.whole, @marks)
  live heat_map = if dashboard.situation is some(situation) {
    in_situation(measure.for_situation(situation), @totals)
  } else {
    on_all_play(@totals)
  }

  <div>
    <div class="grid" role="group" aria-label="Every pair together">
      <span></span>
      for player in Player.all { <Cap player={player}/> }
      for first in Player.all {
        <span class="player"><span class="surname">{first.surname}</span><b>"{first.cap}"</b></span>
        for second in Player.all {
          if first == second {
            <span></span>
          } else {
            pair = Pair { first, second }
            <Cell pair={pair} total={@totals[pair]} figure={@heat_map.figures[pair]}/>
          }
        }
      }
    </div>
    <p class="note key">
      <span>
        {@heat_map.caption}
        if @heat_map.has_colors { <i></i>"Better" }
      </span>
      <span>"A dot is {@heat_map.dot_means}"</span>
    </p>
  </div>
}

// The keyboard skips these 156 cells, since the two lists beside them choose the same pairs.
view Cell(pair: Pair, total: Tally, figure: Figure) {
  live names = words.names([pair.first, pair.second])

  <button
    class="plain cell"
    class.worse={figure.gain < 0}
    id="pair-{pair.first.cap}-{pair.second.cap}"
    tabindex="-1"
    style.--depth="{100 * min(figure.gain.abs(), widest_gap) / widest_gap}%"
    aria-label="{@names}: {figure.spoken}"
    aria-pressed={pair == dashboard.chosen.pair}
    data-tip="{@names}: {words.record(dashboard.ends, total)}"
    on.click={dashboard.choose(it => it.pair = pair)}
  >
    {figure.shown}
  </button>
}
