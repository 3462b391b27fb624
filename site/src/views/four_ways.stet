// A pair together, each alone and both resting, on one scale.
import ./cap { Cap }
import ../dashboard
import ../rules/gaps { Conclusion }
import ../rules/measure { Measure }
import ../rules/pairs { Pair, Part, Verdict }
import ../rules/sample { Sample }
import ../rules/squad { Player }
import ../rules/tally { Tally }
import ../words

// A rate as it's written, and where it and the ends of its band are, in percent of the scale.
data Plot { rate: Text, low: F64, middle: F64, high: F64 }

// What a row has beside its time and counts.
type Rating = left_out | too_few | rated(Plot)

// All that differs between a situation and all play. There's a rating for each Part.
data Judgment { ratings: List<Rating>, verdict: Verdict?, without_verdict: Text, about_bands: Text }

fn on_all_play() -> Judgment {
  Judgment {
    ratings: Part.all.map(_ => Rating.left_out),
    verdict: none,
    without_verdict: "All play mixes situations, so pairs aren't judged here. Pick a situation to compare them.",
    about_bands: "",
  }
}

fn in_situation(judged_by: Measure, totals: [Tally], verdict: Verdict?) -> Judgment {
  scale = scale_for(judged_by, totals)
  Judgment {
    ratings: totals.map(total => rating(judged_by, total, scale)),
    verdict,
    without_verdict: "These two have too few possessions together, or too few apart, to be judged.",
    about_bands: "Each band shows how far luck could move that figure, and the dashed line is the whole team. ",
  }
}

data Estimate { rate: F64, margin: F64 }

// The team's own rate is in the middle of the scale, and `reach` is the distance to either end.
data Scale { middle: F64, reach: F64 }

fn Scale.percent(self, rate: F64) -> F64 { (50.0 + 50.0 * (rate - @middle) / @reach).round() }

fn estimate(judged_by: Measure, total: Tally) -> Estimate? {
  if judged_by.evidence(total) < dashboard.minimum { return none }
  Estimate { rate: F64(try judged_by.rate(total)), margin: judged_by.margin(total) }
}

fn scale_for(judged_by: Measure, totals: [Tally]) -> Scale {
  middle = F64(judged_by.rate(dashboard.whole_tally) else 0)
  reaches = totals
    .filter_map(total => estimate(judged_by, total))
    .map(each => (each.rate - middle).abs() + each.margin)
  Scale { middle, reach: reaches.max() else 1.0 }
}

fn rating(judged_by: Measure, total: Tally, scale: Scale) -> Rating {
  found = estimate(judged_by, total) else return :too_few
  :rated(Plot {
    rate: words.rate(judged_by, total),
    low: scale.percent(found.rate - found.margin),
    middle: scale.percent(found.rate),
    high: scale.percent(found.rate + found.margin),
  })
}

fn title(pair: Pair, shown: Part) -> Text {
  match shown {
    :together => "Together"
    :first_alone => "{pair.first.surname} alone"
    :second_alone => "{pair.second.surname} alone"
    :neither => "Both resting"
  }
}

pub view FourWays(pair: Pair, sample: Sample) {
  live totals = Part.all.map(each => pair.tally(sample, each))
  live judgment = if dashboard.situation is some(situation) {
    verdict = pair.verdict(sample, dashboard.minimum)
    in_situation(measure.for_situation(situation), @totals, verdict)
  } else {
    on_all_play()
  }

  <div class="ways">
    for index, each in Part.all key index {
      <Way pair={pair} shown={each} total={@totals[index]} rating={@judgment.ratings[index]}/>
    }
  </div>
  <Summary pair={pair} verdict={@judgment.verdict} without_verdict={@judgment.without_verdict}/>
  <p class="note">
    {@judgment.about_bands}
    "An excluded player counts as resting. Click a row to filter the page by it."
  </p>
}

view Way(pair: Pair, shown: Part, total: Tally, rating: Rating) {
  live is_marked = pair.marks_for(shown, dashboard.chosen.marks) == dashboard.chosen.marks

  fn toggle() {
    current = dashboard.chosen.marks
    marks = if @is_marked { pair.other_marks(current) } else { pair.marks_for(shown, current) }
    dashboard.choose(it => it.marks = copy marks)
  }

  <button class="plain way" id="way-{shown.name}" aria-pressed={@is_marked} on.click={toggle()}>
    <span class="caps">
      <span class.resting={not shown.has_first}><Cap player={pair.first}/></span>
      <span class.resting={not shown.has_second}><Cap player={pair.second}/></span>
    </span>
    <strong>{title(pair, shown)}</strong>
    <small class="record">
      "{words.duration(total.seconds)} · {words.record(dashboard.ends, total)}"
    </small>
    if total.seconds == 0 {
      <small class="reason">"Never happened"</small>
    } else if rating == :too_few {
      <small class="reason">"Too few possessions"</small>
    }
    match rating {
      :left_out => {}
      :too_few => <b class="thin">"–"</b>
      :rated(plot) => {
        <span class="plot">
          <span class="band" style.left="{plot.low}%" style.width="{plot.high - plot.low}%"></span>
          <span class="ball" style.left="{plot.middle}%"></span>
        </span>
        <b>{plot.rate}</b>
      }
    }
  </button>
}

view Summary(pair: Pair, verdict: Verdict?, without_verdict: Str) {
  conclusion = verdict?.conclusion()

  <p
    class="verdict"
    class.better={conclusion == :partnership}
    class.worse={conclusion == :clash}
    aria-live="polite"
  >
    if verdict is some(found) {
      "With both, the team is "
      <Against player={pair.first} gain={found.first.gain} has_unit={true}/>
      ", and "
      <Against player={pair.second} gain={found.second.gain} has_unit={found.first.gain == 0}/>
      ". {ending(found.conclusion())}"
    } else {
      {without_verdict}
    }
  </p>
}

// Only the first figure in the sentence has its unit.
view Against(player: Player, gain: Int, has_unit: Bool) {
  if gain == 0 {
    <strong>"level"</strong>
  } else {
    <strong>
      if has_unit { "{gain.abs().with_noun("goal", "goals")} per 100" } else { "{gain.abs()}" }
      if gain > 0 { " better" } else { " worse" }
    </strong>
    " than"
  }
  " with {player.surname} alone"
}

table ending(conclusion: Conclusion) -> Str {
  :partnership or :clash => "Both gaps are more than luck usually explains."
  :maybe_luck            => "Luck could explain at least one of those gaps."
  :neither               => "That shows neither a partnership nor a clash."
}
