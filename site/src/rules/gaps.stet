// Compares some players together with the play that lacked one of them. Pairs and units are both
// judged this way.
import ./measure { Minimum }
import ./sheet { Situation }
import ./tally { Tally }

// How much better the team does with all of them than without the one, per 100 possessions, and how
// wide a gap luck could make.
pub data Gap { gain: Int, margin: Int }

pub type Conclusion = partnership | clash | maybe_luck | neither

// It's none on all play, or if either has too few possessions.
pub fn gap(situation: Situation?, together: Tally, without: Tally, minimum: Minimum) -> Gap? {
  claim match situation {
    some(count) => result?.gain == measure.for_situation(count).gain(together, without, minimum)
    none => result is none
  }

  judged_by = measure.for_situation(try situation)
  gain = try judged_by.gain(together, without, minimum)
  margin = judged_by.margin(together).hypot(judged_by.margin(without))
  Gap { gain, margin: margin.round().to_int() else panic("more goals than possessions") }
}

// What any number of gaps show, taken together.
pub fn conclude(gaps: [Gap]) -> Conclusion {
  require not gaps.is_empty()
  claim (result == :partnership) == every each in gaps { each.gain > max(each.margin, 0) }
  claim (result == :clash) == every each in gaps { -each.gain > max(each.margin, 0) }
  claim (result == :neither)
    == (gaps.any(each => each.gain <= 0) and gaps.any(each => each.gain >= 0))

  are_better = gaps.all(each => each.gain > 0)
  are_worse = gaps.all(each => each.gain < 0)
  if not are_better and not are_worse { return :neither }
  if not gaps.all(each => each.is_beyond_luck()) { return :maybe_luck }
  if are_better { :partnership } else { :clash }
}

fn Gap.is_beyond_luck(self) -> Bool { @gain.abs() > @margin }
