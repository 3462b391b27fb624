// Invents where a shot is taken from, where it goes and what becomes of it.
import random { Rng }
import ../rules/events { GoalSpot, Outcome, PoolSpot, goal_half_width, goal_height }
import ../rules/squad { Role }

// Where each role usually shoots from, on the right of the pool. With an extra player, a team
// puts four on the two-meter line and two behind them.
table usual_spot(role: Role, has_extra: Bool) -> (Int, Int) {
  :wing   | false => (520, 330)
  :wing   | true  => (430, 240)
  :driver | false => (350, 650)
  :driver | true  => (230, 520)
  :center | false => (40, 260)
  _       | true  => (130, 230)
  _       | false => (50, 740)
}

pub fn spot(edit rng: Rng, role: Role, has_extra: Bool) -> PoolSpot {
  (right, out) = usual_spot(role, has_extra)
  spread = if has_extra { 55.0 } else { 85.0 }
  PoolSpot {
    right: either_side(edit rng) * (F64(right) + spread * rng.normal()).to_int_clamped(-720, 720),
    out: (F64(out) + 0.9 * spread * rng.normal()).to_int_clamped(110, 940),
  }
}

// The chance of a goal falls with distance, and with a tight angle.
pub fn chance_from(from: PoolSpot) -> F64 {
  0.52 - F64(from.out) * 0.0003 - F64(from.right.abs()) * 0.0002
}

pub fn outcome(edit rng: Rng, goal_chance: F64) -> Outcome {
  if rng.chance(goal_chance.clamp(0.03, 0.9)) { return :goal }
  match rng.below(10) {
    0..=5 => :saved
    6..=7 => :missed
    else => :blocked
  }
}

// Goals tend to be near a post, and saves near the goalkeeper.
pub fn aim(edit rng: Rng, result: Outcome) -> GoalSpot {
  (first, second) = (rng.below(goal_half_width - 8), rng.below(goal_half_width - 8))
  under_bar = rng.between(6, goal_height - 8)
  (right, up) = match result {
    :goal => (max(first, second), under_bar)
    :saved | :blocked => (first, under_bar)
    :missed if rng.chance(0.5) => (first, goal_height + rng.between(6, 32))
    :missed => (goal_half_width + rng.between(6, 36), under_bar + rng.below(25))
  }

  GoalSpot { right: either_side(edit rng) * right, up }
}

fn either_side(edit rng: Rng) -> Int {
  if rng.chance(0.5) { 1 } else { -1 }
}
