// What a lineup or a pair is judged by. A side that's a player short gets him back as soon as it
// wins the ball, unless it has run out of substitutes, so uneven play is measured at one end.
// All play has no measure, since whoever had the extra player most would look the best.
import ./sheet { Situation }
import ./tally { Attack, Tally, net_rate_keeps_order, rounding_keeps_order }

// The ends of the pool whose possessions count: where we attack, where we defend, or both.
pub type Ends = attack | defense | both

pub table Measure | label: Str        | ends: Ends {
  net             | "Goal difference" | :both
  scoring         | "Goals scored"    | :attack
  conceding       | "Goals conceded"  | :defense
}

// The fewest possessions that are enough to judge by.
pub type Minimum = Int where it >= 1

pub fn for_situation(situation: Situation) -> Measure {
  claim (result == :net) == (situation.ours == situation.theirs)
  claim (result == :scoring) == (situation.ours > situation.theirs)

  if situation.ours > situation.theirs { return :scoring }
  if situation.ours < situation.theirs { :conceding } else { :net }
}

// A situation shows the ends that it's judged by, and all play shows both.
pub fn ends_shown(situation: Situation?) -> Ends {
  claim (result == :attack) == (situation is some(count) and count.ours > count.theirs)
  claim (result == :defense) == (situation is some(count) and count.ours < count.theirs)

  if situation is some(count) { for_situation(count).ends } else { :both }
}

// Play at both ends is only as sound as its thinner end.
pub fn Ends.possessions(self, tally: Tally) -> Int {
  match self {
    :attack => tally.ours.possessions
    :defense => tally.theirs.possessions
    :both => min(tally.ours.possessions, tally.theirs.possessions)
  }
}

// Goals per 100 possessions.
pub fn Measure.rate(self, tally: Tally) -> Int? {
  spec scored = tally.ours.goal_rate()
  spec conceded = tally.theirs.goal_rate()
  claim if self == :scoring { result == scored }
  claim if self == :conceding { result == conceded }
  claim if self == :net { result == tally.net_rate() }

  match self {
    :net => tally.net_rate()
    :scoring => tally.ours.goal_rate()
    :conceding => tally.theirs.goal_rate()
  }
}

// How many possessions a rate rests on.
pub fn Measure.evidence(self, tally: Tally) -> Int {
  // There are enough just when each end that's measured has enough.
  claim every minimum: Int {
    (result >= minimum)
      == ((self == :conceding or tally.ours.possessions >= minimum)
        and (self == :scoring or tally.theirs.possessions >= minimum))
  }

  @ends.possessions(tally)
}

// The rate, turned so that higher is always better. It's none if there's too little to judge by.
pub fn Measure.merit(self, tally: Tally, minimum: Minimum) -> Int? {
  claim (result is none) == (@evidence(tally) < minimum)

  // Scoring counts for a side and conceding against it, at each end that's measured.
  claim if result is some(merit) {
    match self {
      :net => tally.net_rate() == merit
      :scoring => tally.ours.goal_rate() == merit
      :conceding => tally.theirs.goal_rate() is some(conceded) and merit == -conceded
    }
  }

  if @evidence(tally) < minimum { return none }
  rate = try @rate(tally)
  if self == :conceding { -rate } else { rate }
}

// The merit of some play by its situation's own measure.
pub fn merit_in(situation: Situation?, tally: Tally, minimum: Minimum) -> Int? {
  claim (result is none) == not can_judge(situation, tally, minimum)
  claim if situation is some(count) { result == for_situation(count).merit(tally, minimum) }

  for_situation(try situation).merit(tally, minimum)
}

// No amount of mixed play is enough to judge by.
pub spec fn can_judge(situation: Situation?, tally: Tally, minimum: Minimum) -> Bool {
  situation is some(count) and for_situation(count).evidence(tally) >= minimum
}

// Whether `tally` is at least as good as `other` before any rounding.
pub spec fn Measure.is_no_worse(self, tally: Tally, other: Tally) -> Bool {
  ((goals, chances), (other_goals, other_chances)) = (@fraction(tally), @fraction(other))
  goals * other_chances >= other_goals * chances
}

// The goals gained for each possession, as a numerator and a denominator.
spec fn Measure.fraction(self, tally: Tally) -> (Int, Int) {
  match self {
    :net => tally.exact_net()
    :scoring => (tally.ours.goals, tally.ours.possessions)
    :conceding => (-tally.theirs.goals, tally.theirs.possessions)
  }
}

// Rounding can make two merits equal, but never swaps them or parts two that are the same.
pub proof fn merit_keeps_exact_order(rule: Measure, better: Tally, worse: Tally, minimum: Minimum) {
  require rule.is_no_worse(better, worse)
  claim if rule.merit(better, minimum) returns some(high)
      and rule.merit(worse, minimum) returns some(low) {
    high >= low
  }

  if rule == :net { net_rate_keeps_order(better, worse) }
  if rule == :scoring { rounding_keeps_order(better.ours, worse.ours) }
  if rule == :conceding { rounding_keeps_order(worse.theirs, better.theirs) }
}

// Play that scores at least as often, and concedes no more often, is never judged to be the worse.
// The goals per possession are compared exactly here, by cross-multiplying.
pub proof fn better_play_never_has_less_merit(
  rule: Measure,
  better: Tally,
  worse: Tally,
  minimum: Minimum,
) {
  require better.ours.goals * worse.ours.possessions >= worse.ours.goals * better.ours.possessions
  require better.theirs.goals * worse.theirs.possessions
    <= worse.theirs.goals * better.theirs.possessions
  claim if rule.merit(better, minimum) returns some(high)
      and rule.merit(worse, minimum) returns some(low) {
    high >= low
  }

  if rule.evidence(better) > 0 and rule.evidence(worse) > 0 {
    merit_keeps_exact_order(rule, better, worse, minimum)
  }
}

// How much better one tally is than another, if there's enough of both to judge by.
pub fn Measure.gain(self, tally: Tally, other: Tally, minimum: Minimum) -> Int? {
  claim (result is none) == (@evidence(tally) < minimum or @evidence(other) < minimum)
  claim if result is some(gain) {
    (@merit(other, minimum) else 0) + gain == (@merit(tally, minimum) else 0)
  }

  (try @merit(tally, minimum)) - (try @merit(other, minimum))
}

// How far luck alone could move a rate, nineteen times in twenty, in goals per 100 possessions.
pub fn Measure.margin(self, tally: Tally) -> F64 {
  total = match self {
    :net => variance(tally.ours) + variance(tally.theirs)
    :scoring => variance(tally.ours)
    :conceding => variance(tally.theirs)
  }

  1.96 * 100.0 * total.sqrt()
}

// Nothing that happens at an end that isn't measured can make a rate look more or less sure.
pub proof fn margin_comes_from_the_measured_end(rule: Measure, tally: Tally, other: Tally) {
  require rule == :conceding or tally.ours == other.ours
  require rule == :scoring or tally.theirs == other.theirs
  claim if rule.margin(tally) returns margin and rule.margin(other) returns other_margin {
    identical(margin, other_margin)
  }
}

// Adding two goals and two misses, as Agresti and Coull do, keeps 0 of 3 from looking certain.
fn variance(attack: Attack) -> F64 {
  trials = F64(attack.possessions + 4)
  chance = F64(attack.goals + 2) / trials
  chance * (1.0 - chance) / trials
}
