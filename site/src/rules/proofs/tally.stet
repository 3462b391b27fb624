// The lemmas behind the claim that totals add up, in tally.stet.
part of tally

proof fn attacks_add_up(
  all: [Possession],
  f: fn(Possession) -> Bool,
  g: fn(Possession) -> Bool,
  either: fn(Possession) -> Bool,
  side: Side,
) {
  require every each in all { Int(either(each)) == Int(f(each)) + Int(g(each)) }

  spec (first, second, both) = (all.filter(f), all.filter(g), all.filter(either))
  claim both.count(each => each.side == side)
    == first.count(each => each.side == side) + second.count(each => each.side == side)
  claim goals_of(both, side) == goals_of(first, side) + goals_of(second, side)
  claim earned_by(both, side) == earned_by(first, side) + earned_by(second, side)

  if all.size > 0 { attacks_add_up(all[..all.size - 1], f, g, either, side) }
}

spec fn goals_of(all: [Possession], side: Side) -> Int {
  all.filter(each => each.side == side).sum(each => each.shots.count(shot => shot.outcome == :goal))
}

spec fn earned_by(all: [Possession], side: Side) -> Int {
  all.filter(each => each.side == side).sum(each => each.exclusions_earned)
}
