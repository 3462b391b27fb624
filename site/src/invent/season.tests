import ../rules/tally { Tally }
import ../rules/timekeeper { keep_time, note_possessions }

test "a rebuilt match agrees with a timekeeper at every second" (number: Int, round: Round) {
  played = invent_match(number, round)
  rebuilt = played.possessions.flat_map(each => List.filled(each.to - each.from, each.water))
  expect rebuilt == keep_time(played.sheet).map(now => now.water)
  expect played.possessions == note_possessions(played.sheet, round)
}

// In an invented match, only defenders are excluded.
test "each exclusion on the sheet is credited to those who were playing" (
  number: Int,
  round: Round,
) {
  played = invent_match(number, round)
  waters = keep_time(played.sheet).map(now => now.water)
  for water in Set.of(waters) {
    total = Tally(played.possessions.filter(each => each.water == water))
    called = played.sheet.exclusions.filter(each => waters[each.second - 1] == water)
    expect total.ours.exclusions_earned == called.count(each => each.who == :theirs)
    expect total.theirs.exclusions_earned == called.count(each => each.who != :theirs)
  }
}

test "an invented match makes sense" (number: Int, round: Round) {
  played = invent_match(number, round)
  expect played.possessions.flat_map(each => each.shots) == played.sheet.shots
  for possession in played.possessions {
    expect possession.water.lineup.count(player => player.role == :keeper) == 1
    for shot in possession.shots {
      expect shot.who.side() == possession.side
      if shot.who is :ours(player) { expect possession.has(player) }
      if shot.is_goal() { expect shot.second == possession.to - 1 }
      is_on_target = shot.aim.right.abs() < 150 and shot.aim.up < 90
      expect is_on_target == (shot.outcome != :missed)
    }
  }
}

// The seconds in which someone took a place while he was excluded or fouled out.
fn illegal_entries(played: Match) -> List<Int> {
  var seconds = List<Int>()
  for second, now in keep_time(played.sheet) {
    before = played.sheet.rota.seven_at(second - 1)
    for place, player in played.sheet.rota.seven_at(second) {
      if player != before[place] and now.barred.has(player) { seconds.push(second) }
    }
  }

  seconds
}

test "nobody is sent in while he isn't allowed to play" (number: Int, round: Round) {
  expect illegal_entries(invent_match(number, round)) == []
}

// These once gave the excluded player a second place during the break, and so were two short.
test "an exclusion that runs into the next quarter still costs just one player" {
  (number, round, second) = each((53, 15, 480), (68, 8, 960), (74, 14, 1440))
  played = invent_match(number, round)
  expect played.sheet.exclusions.count(call => played.sheet.is_running(call, second)) == 1
  expect played.sheet.water_at(second).lineup.size == 6
  expect illegal_entries(played) == []
}

test "a season's number decides it" {
  expect invent_match(1, 5).possessions == invent_match(1, 5).possessions
  expect invent_match(1, 5).possessions != invent_match(2, 5).possessions
}
