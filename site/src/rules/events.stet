// What the scorer's table writes down. Times are whole seconds of play since the first swim-off.
// A shot is taken during its second, and anything else happens as its second begins.
import ./squad { Player }

pub const quarter_seconds = 8 * 60
pub const match_seconds = 4 * quarter_seconds

pub type Second = Int where 0 <= it < match_seconds
pub type Side = us | them

// Opponents are only counted, and never named.
pub type Who = ours(Player) | theirs

// A side wins the ball, or is given it after a goal.
pub data Turn { second: Second, side: Side }
pub data Exclusion { second: Second, who: Who }

pub table Outcome | label: Str {
  goal            | "Goal"
  saved           | "Saved"
  missed          | "Missed"
  blocked         | "Blocked"
}

// The goal is measured in centimeters, inside its frame.
pub const goal_half_width = 150
pub const goal_height = 90

// Both are in centimeters from the middle of the goal line. `right` is the shooter's right.
pub data PoolSpot { right: Int, out: Int }
pub data GoalSpot { right: Int, up: Int }

pub data Shot { second: Second, who: Who, from: PoolSpot, aim: GoalSpot, outcome: Outcome }

pub fn Side.other(self) -> Side {
  if self == :us { :them } else { :us }
}

pub fn Who.side(self) -> Side {
  claim (result == :them) == (self == :theirs)

  match self {
    :ours(_) => :us
    :theirs => :them
  }
}

pub fn Shot.is_goal(self) -> Bool { @outcome == :goal }
pub fn Shot.is_on_target(self) -> Bool { @outcome is :goal | :saved }
