// A pair together, each alone and both resting, on one scale.
import ./cap { Cap }
import ../dashboard
import ../rules/pairs { Conclusion, Pair, Part, Verdict }
import ../rules/sample { Sample }
import ../rules/squad { Player }
import ../rules/tally { Tally }
import ../words

data Estimate { rate: F64, margin: F64 }

// The team's own rate is in the middle of the scale, and `reach` is the distance to either end.
data Scale { middle: F64, reach: F64 }

fn Scale.percent(self, rate: F64) -> F64 { (50.0 + 50.0 * (rate - @middle) / @reach).round() }

fn estimate(total: Tally) -> Estimate? {
  judged_by = dashboard.judged_by
  if judged_by.evidence(total) < dashboard.chosen.minimum { return none }
  Estimate { rate: F64(try judged_by.rate(total)), margin: judged_by.margin(total) }
}

fn scale_for(totals: [Tally]) -> Scale {
  middle = F64(dashboard.judged_by.rate(dashboard.whole_tally) else 0)
  reaches = totals
    .filter_map(total => estimate(total))
    .map(each => (each.rate - middle).abs() + each.margin)
  Scale { middle, reach: reaches.max() else 1.0 }
}

fn title(pair: Pair, shown: Part) -> Text {
  match shown {
    :together => "Together"
    :first_alone => "{pair.first.surname} alone"
    :second_alone => "{pair.second.surname} alone"
    :neither => "Both resting"
  }
}

pub view FourWays(pair: Pair, sample: Sample) {
  live totals = Part.all.map(each => pair.tally(sample, each))
  live scale = scale_for(@totals)

  <div class="ways">
    for index, each in Part.all key index {
      <Way pair={pair} shown={each} total={@totals[index]} scale={@scale}/>
    }
  </div>
  <Summary pair={pair} verdict={pair.verdict(sample, dashboard.chosen.minimum)}/>
  <p class="note">
    if not dashboard.is_all_play {
      "Each band shows how far luck could move that figure, and the dashed line is the whole team. "
    }
    "An excluded player counts as resting. Click a row to filter the page by it."
  </p>
}

view Way(pair: Pair, shown: Part, total: Tally, scale: Scale) {
  live is_marked = pair.marks_for(shown, dashboard.chosen.marks) == dashboard.chosen.marks

  fn toggle() {
    current = dashboard.chosen.marks
    marks = if @is_marked { pair.other_marks(current) } else { pair.marks_for(shown, current) }
    dashboard.choose(it => it.marks = copy marks)
  }

  <button
    class="plain way"
    class.thin={estimate(total) is none}
    id="way-{shown.name}"
    aria-pressed={@is_marked}
    on.click={toggle()}
  >
    <span class="caps">
      <span class.resting={not shown.has_first}><Cap player={pair.first}/></span>
      <span class.resting={not shown.has_second}><Cap player={pair.second}/></span>
    </span>
    <strong>{title(pair, shown)}</strong>
    <small class="record">
      "{words.duration(total.seconds)} · {words.record(dashboard.ends, total)}"
    </small>
    if estimate(total) is some(found) {
      (low, high) =
        (scale.percent(found.rate - found.margin), scale.percent(found.rate + found.margin))
      <span class="plot">
        <span class="band" style.left="{low}%" style.width="{high - low}%"></span>
        <span class="ball" style.left="{scale.percent(found.rate)}%"></span>
      </span>
    } else if total.seconds == 0 {
      <small class="reason">"Never happened"</small>
    } else if not dashboard.is_all_play {
      <small class="reason">"Too few possessions"</small>
    }
    if not dashboard.is_all_play {
      <b>
        if estimate(total) is none { "–" } else { {words.rate(dashboard.judged_by, total)} }
      </b>
    }
  </button>
}

view Summary(pair: Pair, verdict: Verdict?) {
  conclusion = verdict?.conclusion()

  <p
    class="verdict"
    class.better={conclusion == :partnership}
    class.worse={conclusion == :clash}
    aria-live="polite"
  >
    if verdict is some(found) {
      "With both, the team is "
      <Against player={pair.first} gain={found.first.gain} has_unit={true}/>
      ", and "
      <Against player={pair.second} gain={found.second.gain} has_unit={found.first.gain == 0}/>
      ". {ending(found.conclusion())}"
    } else if dashboard.is_all_play {
      "All play mixes situations, so pairs aren't judged here. Pick a situation to compare them."
    } else {
      "These two have too few possessions together, or too few apart, to be judged."
    }
  </p>
}

// Only the first figure in the sentence has its unit.
view Against(player: Player, gain: Int, has_unit: Bool) {
  if gain == 0 {
    <strong>"level"</strong>
  } else {
    <strong>
      if has_unit { "{gain.abs().with_noun("goal", "goals")} per 100" } else { "{gain.abs()}" }
      if gain > 0 { " better" } else { " worse" }
    </strong>
    " than"
  }
  " with {player.surname} alone"
}

table ending(conclusion: Conclusion) -> Str {
  :partnership or :clash => "Both gaps are more than luck usually explains."
  :maybe_luck            => "Luck could explain at least one of those gaps."
  :neither               => "That shows neither a partnership nor a clash."
}
