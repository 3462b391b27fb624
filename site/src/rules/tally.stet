// Adds possessions up, and turns the totals into rates.
import ./events { Side }
import ./possessions { Possession }

// What one side did with the ball.
pub data Attack { possessions: Int, goals: Int, exclusions_earned: Int }
pub data Tally { seconds: Int, ours: Attack, theirs: Attack }

pub fn Tally.new(possessions: [Possession]) -> Tally {
  Tally {
    seconds: possessions.sum(each => each.seconds()),
    ours: Attack(possessions, :us),
    theirs: Attack(possessions, :them),
  }
}

fn Attack.new(possessions: [Possession], side: Side) -> Attack {
  own = possessions.filter(each => each.side == side)
  Attack {
    possessions: own.size,
    goals: own.sum(each => each.goals()),
    exclusions_earned: own.sum(each => each.exclusions_earned),
  }
}

pub fn Tally.attack(self, side: Side) -> Attack {
  if side == :us { @ours } else { @theirs }
}

// Rounds to the nearest whole number, and a half up. With nothing to divide by, there's no rate.
pub fn per_hundred(part: Int, whole: Int) -> Int? {
  claim (result is none) == (whole <= 0)
  claim if result is some(rate) { -whole < 2 * (rate * whole - 100 * part) <= whole }

  if whole <= 0 { return none }
  (200 * part + whole).floor_div(2 * whole)
}

pub fn Attack.goal_rate(self) -> Int? { per_hundred(@goals, @possessions) }

// This subtracts the rounded rates, so that the three figures agree on the screen.
pub fn Tally.net_rate(self) -> Int? { (try @ours.goal_rate()) - (try @theirs.goal_rate()) }
