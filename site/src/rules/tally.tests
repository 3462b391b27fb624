import ./fixtures { short_match_possessions }

test "each side's possessions are added up apart" {
  total = Tally(short_match_possessions())
  expect total.seconds == 1920
  expect total.ours == Attack { possessions: 4, goals: 1, exclusions_earned: 1 }
  expect total.theirs == Attack { possessions: 3, goals: 0, exclusions_earned: 1 }
  expect total.net_rate() == 25
}

expect Tally([]).net_rate() is none
expect per_hundred(1, 8) == 13
expect per_hundred(1, 3) == 33
