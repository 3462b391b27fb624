import ../rules/tally { Tally }
import ../rules/timekeeper { keep_time, note_possessions }

test "a rebuilt match agrees with a timekeeper at every second" (number: Int, round: Round) {
  played = invent_match(number, round)
  rebuilt = played.possessions.flat_map(each => List.filled(each.to - each.from, each.water))
  expect rebuilt == keep_time(played.sheet).map(now => now.water)
  expect played.possessions == note_possessions(played.sheet, round)
}

// In an invented match, only defenders are excluded.
test "each exclusion on the sheet is credited to those who were playing" (
  number: Int,
  round: Round,
) {
  played = invent_match(number, round)
  waters = keep_time(played.sheet).map(now => now.water)
  for water in Set.of(waters) {
    total = Tally(played.possessions.filter(each => each.water == water))
    called = played.sheet.exclusions.filter(each => waters[each.second - 1] == water)
    expect total.ours.exclusions_earned == called.count(each => each.who == :theirs)
    expect total.theirs.exclusions_earned == called.count(each => each.who != :theirs)
  }
}

test "an invented match makes sense" (number: Int, round: Round) {
  played = invent_match(number, round)
  expect played.possessions.flat_map(each => each.shots) == played.sheet.shots
  for possession in played.possessions {
    expect possession.water.lineup.count(player => player.role == :keeper) == 1
    for shot in possession.shots {
      expect shot.who.side() == possession.side
      if shot.who is :ours(player) { expect possession.has(player) }
      if shot.is_goal() { expect shot.second == possession.to - 1 }
      is_on_target = shot.aim.right.abs() < 150 and shot.aim.up < 90
      expect is_on_target == (shot.outcome != :missed)
    }
  }
}

test "a season's number decides it" {
  expect invent_match(1, 5).possessions == invent_match(1, 5).possessions
  expect invent_match(1, 5).possessions != invent_match(2, 5).possessions
}
