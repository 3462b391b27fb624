import ./fixtures { attacks, short_match_possessions }

test "each side's possessions are added up apart" {
  total = Tally(short_match_possessions())
  expect total.seconds == 1920
  expect total.ours == Attack { possessions: 4, goals: 1, exclusions_earned: 1 }
  expect total.theirs == Attack { possessions: 3, goals: 0, exclusions_earned: 1 }
  expect total.net_rate() == 25
}

test "a net rate is rounded once, and alike for both sides" {
  (scored, conceded, net) = each((2, 0, 13), (0, 2, -13), (2, 1, 6), (1, 2, -6), (3, 3, 0))
  caps = [1, 2, 3, 4, 5, 6, 7]
  expect Tally(attacks(caps, :us, scored, 16) + attacks(caps, :them, conceded, 16)).net_rate()
    == net
}

test "more goals make a positive goal difference, even from a lower rate" {
  caps = [1, 2, 3, 4, 5, 6, 7]
  total = Tally(attacks(caps, :us, 3, 10) + attacks(caps, :them, 2, 4))
  expect total.goal_difference() == 1 and total.net_rate() == -20
  expect Tally(attacks(caps, :them, 2, 4)).goal_difference() == -2
}

expect Tally([]).net_rate() is none and Tally([]).goal_difference() is none
expect per_hundred(1, 8) == 13
expect per_hundred(1, 3) == 33
