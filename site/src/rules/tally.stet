// Adds possessions up, and turns the totals into rates.
import ./events { Side }
import ./possessions { Possession }
import ./proofs/lists

part proofs/tally

// What one side did with the ball.
pub data Attack { possessions: Int, goals: Int, exclusions_earned: Int }
pub data Tally { seconds: Int, ours: Attack, theirs: Attack }

pub fn Tally.new(possessions: [Possession]) -> Tally {
  claim result.seconds == possessions.sum(each => each.to - each.from)
  claim adds_up(result.ours, possessions, :us) and adds_up(result.theirs, possessions, :them)

  // No possession is dropped, or counted for both sides.
  claim result.ours.possessions + result.theirs.possessions == possessions.size

  Tally {
    seconds: possessions.sum(each => each.seconds()),
    ours: Attack(possessions, :us),
    theirs: Attack(possessions, :them),
  }
}

// What Tally.new claims, for a total that's worked out some other way.
pub spec fn Tally.is_total_of(self, all: [Possession]) -> Bool {
  opaque
  @seconds == all.sum(each => each.to - each.from)
    and adds_up(@ours, all, :us)
    and adds_up(@theirs, all, :them)
}

spec fn adds_up(attack: Attack, all: [Possession], side: Side) -> Bool {
  own = all.filter(each => each.side == side)
  attack.possessions == all.count(each => each.side == side)
    and attack.goals == own.sum(each => each.shots.count(shot => shot.outcome == :goal))
    and attack.exclusions_earned == own.sum(each => each.exclusions_earned)
}

fn Attack.new(possessions: [Possession], side: Side) -> Attack {
  own = possessions.filter(each => each.side == side)
  Attack {
    possessions: own.size,
    goals: own.sum(each => each.goals()),
    exclusions_earned: own.sum(each => each.exclusions_earned),
  }
}

pub fn Tally.plus(self, other: Tally) -> Tally {
  Tally {
    seconds: @seconds + other.seconds,
    ours: @ours.plus(other.ours),
    theirs: @theirs.plus(other.theirs),
  }
}

fn Attack.plus(self, other: Attack) -> Attack {
  Attack {
    possessions: @possessions + other.possessions,
    goals: @goals + other.goals,
    exclusions_earned: @exclusions_earned + other.exclusions_earned,
  }
}

// The totals of two lots of play with nothing in common add up to the total of both.
pub proof fn totals_add_up(
  all: [Possession],
  first: Tally,
  in_first: fn(Possession) -> Bool,
  second: Tally,
  in_second: fn(Possession) -> Bool,
  in_either: fn(Possession) -> Bool,
) {
  require every each in all {
    Int(in_either(each)) == Int(in_first(each)) + Int(in_second(each))
  }

  require first.is_total_of(all.filter(in_first)) and second.is_total_of(all.filter(in_second))
  claim if first.plus(second) returns sum { sum.is_total_of(all.filter(in_either)) }

  lists.sums_add_up(all, in_first, in_second, in_either, each => each.to - each.from)
  attacks_add_up(all, in_first, in_second, in_either, :us)
  attacks_add_up(all, in_first, in_second, in_either, :them)
}

pub fn Tally.attack(self, side: Side) -> Attack {
  claim result == match side {
    :us => @ours
    :them => @theirs
  }

  if side == :us { @ours } else { @theirs }
}

// The goals scored less the goals conceded, in plain goals. There's none only if there was no play.
pub fn Tally.goal_difference(self) -> Int? {
  claim (result is none) == (@ours.possessions == 0 and @theirs.possessions == 0)
  claim if result is some(lead) { @theirs.goals + lead == @ours.goals }

  if @ours.possessions == 0 and @theirs.possessions == 0 { return none }
  @ours.goals - @theirs.goals
}

// Rounds to the nearest whole number, and a half up. With nothing to divide by, there's no rate.
pub fn per_hundred(part: Int, whole: Int) -> Int? {
  claim (result is none) == (whole <= 0)
  claim if result is some(rate) { -whole < 2 * (rate * whole - 100 * part) <= whole }

  if whole <= 0 { return none }
  (200 * part + whole).floor_div(2 * whole)
}

pub fn Attack.goal_rate(self) -> Int? {
  claim (result is none) == (@possessions <= 0)
  claim if result is some(rate) {
    -@possessions < 2 * (rate * @possessions - 100 * @goals) <= @possessions
  }

  per_hundred(@goals, @possessions)
}

// Rounding can make two rates equal, but never swaps them.
pub proof fn rounding_keeps_order(high: Attack, low: Attack) {
  require high.goals * low.possessions >= low.goals * high.possessions
  claim if high.goal_rate() returns some(high_rate) and low.goal_rate() returns some(low_rate) {
    high_rate >= low_rate
  }

  if high.goal_rate() returns some(high_rate) and low.goal_rate() returns some(low_rate) {
    prove (2 * high_rate + 1) * high.possessions * low.possessions
      > 200 * high.goals * low.possessions
    prove (2 * low_rate - 1) * high.possessions * low.possessions
      <= 200 * low.goals * high.possessions
  }
}

// Our goals per possession less theirs, as a numerator and a denominator.
pub spec fn Tally.exact_net(self) -> (Int, Int) {
  (
    @ours.goals * @theirs.possessions - @theirs.goals * @ours.possessions,
    @ours.possessions * @theirs.possessions,
  )
}

// Our goals per 100 possessions less theirs, which the page calls a goal difference "per 100". It's
// rounded once, and a half away from zero. Subtracting the two rounded rates could make the worse
// of two net rates look the better.
pub fn Tally.net_rate(self) -> Int? {
  claim (result is none) == (@ours.possessions <= 0 or @theirs.possessions <= 0)
  claim if result is some(rate) { is_nearest(rate, @exact_net()) }

  if @ours.possessions <= 0 or @theirs.possessions <= 0 { return none }
  lead = @ours.goals * @theirs.possessions - @theirs.goals * @ours.possessions
  size = try per_hundred(lead.abs(), @ours.possessions * @theirs.possessions)
  if lead < 0 { -size } else { size }
}

// Rounding can make two net rates equal, but never swaps them.
pub proof fn net_rate_keeps_order(high: Tally, low: Tally) {
  require high.exact_net().0 * low.exact_net().1 >= low.exact_net().0 * high.exact_net().1
  claim if high.net_rate() returns some(high_rate) and low.net_rate() returns some(low_rate) {
    high_rate >= low_rate
  }

  if high.net_rate() returns some(high_rate) and low.net_rate() returns some(low_rate) {
    nearest_keeps_order(high_rate, high.exact_net(), low_rate, low.exact_net())
  }
}

spec fn is_nearest(rate: Int, exact: (Int, Int)) -> Bool {
  (goals, chances) = exact
  error = 2 * (rate * chances - 100 * goals)
  if goals < 0 { -chances <= error < chances } else { -chances < error <= chances }
}

proof fn nearest_keeps_order(high_rate: Int, high: (Int, Int), low_rate: Int, low: (Int, Int)) {
  require is_nearest(high_rate, high) and is_nearest(low_rate, low)
  require high.0 * low.1 >= low.0 * high.1
  claim high_rate >= low_rate

  // Over a common denominator, the one was rounded down by at most a half.
  prove (2 * high_rate + 1) * high.1 * low.1 >= 200 * high.0 * low.1

  // The other was rounded up by at most a half.
  prove (2 * low_rate - 1) * high.1 * low.1 <= 200 * low.0 * high.1
}
