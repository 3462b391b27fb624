// What a lineup or a pair is judged by. A side that's a player short gets him back as soon as it
// wins the ball, unless it has run out of substitutes, so uneven play is measured at one end.
import ./sheet { Situation }
import ./tally { Attack, Tally }

pub table Measure | label: Str {
  net             | "Goal difference"
  scoring         | "Goals scored"
  conceding       | "Goals conceded"
}

// The fewest possessions that are enough to judge by.
pub type Minimum = Int where it >= 1

pub fn for_situation(situation: Situation) -> Measure {
  if situation.ours > situation.theirs { return :scoring }
  if situation.ours < situation.theirs { :conceding } else { :net }
}

// Goals per 100 possessions.
pub fn Measure.rate(self, tally: Tally) -> Int? {
  match self {
    :net => tally.net_rate()
    :scoring => tally.ours.goal_rate()
    :conceding => tally.theirs.goal_rate()
  }
}

// How many possessions a rate rests on. A goal difference is only as sound as its thinner end.
pub fn Measure.evidence(self, tally: Tally) -> Int {
  match self {
    :net => min(tally.ours.possessions, tally.theirs.possessions)
    :scoring => tally.ours.possessions
    :conceding => tally.theirs.possessions
  }
}

// The rate, turned so that higher is always better. It's none if there's too little to judge by.
pub fn Measure.merit(self, tally: Tally, minimum: Minimum) -> Int? {
  claim (result is none) == (@evidence(tally) < minimum)

  if @evidence(tally) < minimum { return none }
  rate = try @rate(tally)
  if self == :conceding { -rate } else { rate }
}

// How much better one tally is than another, if there's enough of both to judge by.
pub fn Measure.gain(self, tally: Tally, other: Tally, minimum: Minimum) -> Int? {
  (try @merit(tally, minimum)) - (try @merit(other, minimum))
}

// How far luck alone could move a rate, nineteen times in twenty, in goals per 100 possessions.
pub fn Measure.margin(self, tally: Tally) -> F64 {
  total = match self {
    :net => variance(tally.ours) + variance(tally.theirs)
    :scoring => variance(tally.ours)
    :conceding => variance(tally.theirs)
  }

  1.96 * 100.0 * total.sqrt()
}

// Adding two goals and two misses, as Agresti and Coull do, keeps 0 of 3 from looking certain.
fn variance(attack: Attack) -> F64 {
  trials = F64(attack.possessions + 4)
  chance = F64(attack.goals + 2) / trials
  chance * (1.0 - chance) / trials
}
