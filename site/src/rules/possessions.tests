import random
import ./events { Exclusion, Turn, Who }
import ./fixtures { blank_sheet, excluded, short_match, shot, starters }
import ./tally { Tally }
import ./timekeeper { note_possessions }

fn describe(possession: Possession) -> Text {
  caps = possession.water.lineup.map(player => "{player.cap}").join(" ")
  "{possession.from}-{possession.to} {possession.side.name}: {caps} v {possession.water.opponents}, "
    + "{possession.goals()}/{possession.shots.size}"
}

test "a possession ends when the ball is won or the water changes" {
  expect rebuild(short_match(), 1).map(describe) == [
    "0-30 us: 1 2 3 4 5 6 7 v 7, 0/1",
    "30-41 us: 1 2 3 4 5 6 7 v 6, 1/2",
    "41-60 them: 1 2 3 4 5 7 11 v 7, 0/0",
    "60-78 them: 1 2 4 5 7 11 v 7, 0/0",
    "78-90 them: 1 2 3 4 5 7 11 v 7, 0/1",
    "90-120 us: 1 2 3 4 5 7 11 v 7, 0/0",
    "120-1920 us: 1 2 3 4 5 7 11 v 7, 0/0",
  ]
}

test "an exclusion in the last second doesn't run past the end" {
  sheet = Sheet { ..blank_sheet(), first_ball: :them, exclusions: [excluded(1919, :bodnar)] }
  expect rebuild(sheet, 1).map(describe)
    == ["0-1919 them: 1 2 3 4 5 6 7 v 7, 0/0", "1919-1920 them: 2 3 4 5 6 7 v 7, 0/0"]
}

test "an exclusion is earned by the possession that it ends, unless an attacker is the one sent out" {
  var sheet = short_match()
  sheet.exclusions.push(excluded(500, :rigo))
  expect rebuild(sheet, 1).filter(each => each.exclusions_earned > 0).map(each => each.to)
    == [30, 60]
}

fn opponents_out_at(seconds: [Second]) -> Sheet {
  Sheet { ..blank_sheet(), exclusions: seconds.map(second => Exclusion { second, who: :theirs }) }
}

fn earned(sheet: Sheet) -> List<Int> { rebuild(sheet, 1).map(each => each.exclusions_earned) }

test "an exclusion that's called as another runs out ends the possession, with no even one between" {
  sheet = Sheet { ..opponents_out_at([100, 118]), shots: [shot(135, :ours(:medve), :goal)] }
  expect rebuild(sheet, 1).map(describe) == [
    "0-100 us: 1 2 3 4 5 6 7 v 7, 0/0",
    "100-118 us: 1 2 3 4 5 6 7 v 6, 0/0",
    "118-136 us: 1 2 3 4 5 6 7 v 6, 1/1",
    "136-1920 us: 1 2 3 4 5 6 7 v 7, 0/0",
  ]
  expect earned(sheet) == [1, 1, 0, 0]
}

test "one of ours does too, whether he's the player who was due back or another" {
  exclusions: List<Exclusion> = [excluded(100, :kertesz), excluded(118, each(:kertesz, :rigo))]
  sheet = Sheet { ..blank_sheet(), first_ball: :them, exclusions }
  expect rebuild(sheet, 1).map(each => each.to) == [100, 118, 136, 1920]
  expect earned(sheet) == [1, 1, 0, 0]
}

test "two defenders who are excluded in the same second are both counted" {
  sheet = opponents_out_at([100, 100])
  expect earned(sheet) == [2, 0, 0]
  expect Tally(rebuild(sheet, 1)).ours.exclusions_earned == 2
}

test "as the ball changes hands, only the side that had it can earn an exclusion" {
  turns: List<Turn> = [Turn { second: 100, side: :them }]
  expect earned(Sheet { ..opponents_out_at([100]), turns }) == [1, 0, 0]
  expect earned(Sheet { ..blank_sheet(), turns, exclusions: [excluded(100, :rigo)] }) == [0, 0, 0]
}

test "an exclusion at the first swim-off has no possession to earn it, but any later one has" {
  expect earned(opponents_out_at([0])) == [0, 0]
  expect earned(opponents_out_at([1, 1919])) == [1, 0, 1, 0]
}

test "turns count by their time, and of two in one second the later line has the ball" {
  turns: List<Turn> = [
    Turn { second: 200, side: :them },
    Turn { second: 200, side: :us },
    Turn { second: 0, side: :them },
  ]
  expect rebuild(Sheet { ..blank_sheet(), turns }, 1).map(describe)
    == ["0-200 them: 1 2 3 4 5 6 7 v 7, 0/0", "200-1920 us: 1 2 3 4 5 6 7 v 7, 0/0"]
}

// Two starters and two substitutes. With so few, the same player often comes up again.
const regulars: List<Player> = [:kertesz, :rigo, :torok, :lantos]

// Lines often share a second, or fall just either side of an exclusion's end.
const gaps = [0, 0, 0, 1, 1, 2, 5, 9, 17, 18, 19]

// A sheet with what no invented match has, such as exclusions of attackers or of players on the
// bench, players who foul out and aren't replaced, and turns and exclusions out of order.
fn unruly_sheet(seed: Int, start: Second, lines: Int) -> Sheet {
  var rng = random.new(seed), sheet = blank_sheet(), clock: Int = start
  if rng.chance(0.5) { sheet.first_ball = :them }
  for _ in 0..lines {
    clock += gaps[rng.below(gaps.size)]
    second = min(clock, match_seconds - 1)
    player = regulars[rng.below(regulars.size)]
    who: Who = if rng.chance(0.6) { :ours(player) } else { :theirs }
    match rng.below(7) {
      0 => sheet.turns.push(Turn { second, side: who.side() })
      1 => sheet.shots.push(shot(second, who, if rng.chance(0.5) { :goal } else { :saved }))
      2 | 3 => sheet.exclusions.push(Exclusion { second, who })
      else => {
        seven = sheet.rota.seven_at(second)
        entering = regulars[rng.below(regulars.size)]
        if seven.has(player) and not seven.has(entering) {
          sheet.rota.substitute(second, player, entering)
        }
      }
    }
  }

  rng.shuffle(edit sheet.turns)
  rng.shuffle(edit sheet.exclusions)
  sheet
}

test "any sheet is rebuilt as a timekeeper would note it" (seed: Int, lines: u8, is_late: Bool) {
  sheet = unruly_sheet(seed, if is_late { 1850 } else { 0 }, lines)
  expect rebuild(sheet, 3) == note_possessions(sheet, 3)
}
