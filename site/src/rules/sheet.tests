import ./events { match_seconds }
import ./fixtures { blank_sheet, excluded, shot }

fn caps_at(sheet: Sheet, second: Second) -> List<Int> {
  sheet.water_at(second).lineup.map(player => player.cap)
}

// The first and the last second for which our side is short.
fn short_spell(sheet: Sheet) -> (Int?, Int?) {
  var seconds = List<Int>()
  for second in 0..match_seconds {
    if sheet.water_at(second).lineup.size < 7 { seconds.push(second) }
  }

  (seconds.first(), seconds.last())
}

fn kertesz_out_at_100() -> Sheet {
  Sheet { ..blank_sheet(), exclusions: [excluded(100, :kertesz)] }
}

test "an exclusion lasts 18 seconds" {
  sheet = kertesz_out_at_100()
  expect short_spell(sheet) == (100, 117)
  expect caps_at(sheet, 100) == [1, 2, 4, 5, 6, 7]
  expect sheet.water_at(100).situation() == Situation { ours: 6, theirs: 7 }
}

test "a goal ends an exclusion, but a save doesn't, and nor does an earlier goal" {
  var sheet = kertesz_out_at_100()
  sheet.shots = [shot(99, :theirs, :goal), shot(104, :theirs, :saved), shot(110, :theirs, :goal)]
  expect short_spell(sheet) == (100, 110)
  expect [109, 110].map(second => sheet.score_at(:them, second)) == [1, 2]
  expect sheet.score_at(:us, 110) == 0
}

test "winning the ball ends an exclusion, but the other side keeping it doesn't" {
  var sheet = kertesz_out_at_100()
  sheet.turns = [Turn { second: 105, side: :them }, Turn { second: 112, side: :us }]
  expect short_spell(sheet) == (100, 111)
}

test "two exclusions can overlap, on either side" {
  var sheet = kertesz_out_at_100()
  sheet.exclusions.push(excluded(110, :rigo))
  sheet.exclusions.push(Exclusion { second: 115, who: :theirs })
  expect caps_at(sheet, 110) == [1, 2, 4, 6, 7]
  expect sheet.water_at(117).situation() == Situation { ours: 5, theirs: 6 }
  expect sheet.water_at(118).situation() == Situation { ours: 6, theirs: 6 }
  expect sheet.water_at(128).situation() == Situation { ours: 7, theirs: 6 }
}

test "a substitute waits out the exclusion of the player that he replaces" {
  var sheet = kertesz_out_at_100()
  sheet.rota.substitute(each(100, 105), :kertesz, :torok)
  expect short_spell(sheet) == (100, 117)
  expect caps_at(sheet, 118) == [1, 2, 4, 5, 6, 7, 8]
}

test "an excluded player can't slip back through someone else's place" {
  var sheet = kertesz_out_at_100()
  sheet.rota.substitute(102, :kertesz, :torok)
  sheet.rota.substitute(104, :szalai, :kertesz)
  expect caps_at(sheet, 104) == [1, 4, 5, 6, 7]
}

test "a third exclusion is for the rest of the match, even if nobody replaces him" {
  var sheet = blank_sheet()
  sheet.exclusions = [excluded(100, :kertesz), excluded(200, :kertesz), excluded(300, :kertesz)]
  expect caps_at(sheet, 299) == [1, 2, 3, 4, 5, 6, 7]
  expect caps_at(sheet, 1919) == [1, 2, 4, 5, 6, 7]
}
