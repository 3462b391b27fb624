import ./fixtures { blank_sheet, excluded, short_match, shot, starters }

fn describe(possession: Possession) -> Text {
  caps = possession.water.lineup.map(player => "{player.cap}").join(" ")
  "{possession.from}-{possession.to} {possession.side.name}: {caps} v {possession.water.opponents}, "
    + "{possession.goals()}/{possession.shots.size}"
}

test "a possession ends when the ball is won or the water changes" {
  expect rebuild(short_match(), 1).map(describe) == [
    "0-30 us: 1 2 3 4 5 6 7 v 7, 0/1",
    "30-41 us: 1 2 3 4 5 6 7 v 6, 1/2",
    "41-60 them: 1 2 3 4 5 7 11 v 7, 0/0",
    "60-78 them: 1 2 4 5 7 11 v 7, 0/0",
    "78-90 them: 1 2 3 4 5 7 11 v 7, 0/1",
    "90-120 us: 1 2 3 4 5 7 11 v 7, 0/0",
    "120-1920 us: 1 2 3 4 5 7 11 v 7, 0/0",
  ]
}

test "an exclusion in the last second doesn't run past the end" {
  sheet = Sheet { ..blank_sheet(), first_ball: :them, exclusions: [excluded(1919, :bodnar)] }
  expect rebuild(sheet, 1).map(describe)
    == ["0-1919 them: 1 2 3 4 5 6 7 v 7, 0/0", "1919-1920 them: 2 3 4 5 6 7 v 7, 0/0"]
}

test "an exclusion is earned by the possession that it ends, unless an attacker is the one sent out" {
  var sheet = short_match()
  sheet.exclusions.push(excluded(500, :rigo))
  expect rebuild(sheet, 1).filter(each => each.earns_exclusion).map(each => each.to) == [30, 60]
}
