import ../rules/events { Second, Side }
import ../rules/sheet { Water }
import ../rules/squad { Player }
import ../rules/tally { Tally }

type Penalty { side: Side, place: Size?, seconds_left: Int = 18 }

// Follows a match as a timekeeper would, with a countdown for each exclusion. It shares none of the
// sheet's rules about exclusions.
fn keep_time(sheet: Sheet) -> List<Water> {
  var waters = List<Water>(), penalties = List<Penalty>()
  for second in 0..1920 {
    for turn in sheet.turns {
      if turn.second == second { penalties.retain(penalty => penalty.side != turn.side) }
    }

    for exclusion in sheet.exclusions {
      if exclusion.second != second { continue }
      penalties.push(match exclusion.who {
        :ours(player) => Penalty { side: :us, place: sheet.rota.seven_at(second - 1).find(player) }
        :theirs => Penalty { side: :them, place: none }
      })
    }

    var lineup = List<Player>()
    for place, player in sheet.rota.seven_at(second) {
      if not penalties.any(penalty => penalty.place == place) { lineup.push(player) }
    }

    lineup.sort_by(player => player.cap)
    waters.push(Water { lineup, opponents: 7 - penalties.count(penalty => penalty.side == :them) })

    for edit penalty in penalties { penalty.seconds_left -= 1 }
    penalties.retain(penalty => penalty.seconds_left > 0)
    if sheet.shots.any(shot => shot.second == second and shot.outcome == :goal) {
      penalties.clear()
    }
  }

  waters
}

test "a rebuilt match agrees with a timekeeper at every second" (number: Int, round: Round) {
  played = invent_match(number, round)
  rebuilt = played.possessions.flat_map(each => List.filled(each.to - each.from, each.water))
  expect rebuilt == keep_time(played.sheet)
}

// In an invented match, only defenders are excluded.
test "each exclusion on the sheet is credited to those who were playing" (
  number: Int,
  round: Round,
) {
  played = invent_match(number, round)
  waters = keep_time(played.sheet)
  for water in Set.of(waters) {
    total = Tally(played.possessions.filter(each => each.water == water))
    called = played.sheet.exclusions.filter(each => waters[each.second - 1] == water)
    expect total.ours.exclusions_earned == called.count(each => each.who == :theirs)
    expect total.theirs.exclusions_earned == called.count(each => each.who != :theirs)
  }
}

test "an invented match makes sense" (number: Int, round: Round) {
  played = invent_match(number, round)
  expect played.possessions.flat_map(each => each.shots) == played.sheet.shots
  for possession in played.possessions {
    expect possession.water.lineup.count(player => player.role == :keeper) == 1
    for shot in possession.shots {
      expect shot.who.side() == possession.side
      if shot.who is :ours(player) { expect possession.has(player) }
      if shot.is_goal() { expect shot.second == possession.to - 1 }
      is_on_target = shot.aim.right.abs() < 150 and shot.aim.up < 90
      expect is_on_target == (shot.outcome != :missed)
    }
  }
}

test "a season's number decides it" {
  expect invent_match(1, 5).possessions == invent_match(1, 5).possessions
  expect invent_match(1, 5).possessions != invent_match(2, 5).possessions
}
