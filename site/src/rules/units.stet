// Ranks units of a few field players, whoever else was in the water with them.
import ./gaps { Conclusion, Gap }
import ./ledger { Ledger, has_all_but, play_with }
import ./measure { Minimum, can_judge, merit_in }
import ./pairs { Pair, Part }
import ./possessions { Possession }
import ./proofs/lists
import ./ranking { Standing, count_better }
import ./sample { Mark, Marks, Sample, fits, is_one_situation }
import ./sheet { Situation }
import ./squad { Player }
import ./tally { Tally }

part proofs/units

pub const smallest = 2
pub const largest = 6

pub type UnitSize = Int where smallest <= it <= largest

// Each player has a gap, to the play that had all the others and not him. It's none if either side
// of that comparison has too few possessions.
pub data Unit { standing: Standing, gaps: List<Gap?> }

// That many field players, in cap order.
spec fn is_unit(players: [Player], size: Int) -> Bool {
  players.size == size and every later, player in players {
    player.role != :keeper and every earlier in 0..later { players[earlier].cap < player.cap }
  }
}

spec fn has_played(players: [Player], play: Sample) -> Bool {
  any each in play.possessions { has_all_but(each.water.lineup, players, none) }
}

pub fn Unit.conclusion(self) -> Conclusion? {
  claim (result is none) == any gap in @gaps { gap is none }
  claim (result == :partnership)
    == every gap in @gaps { gap is some(found) and found.gain > max(found.margin, 0) }
  claim (result == :clash)
    == every gap in @gaps { gap is some(found) and -found.gain > max(found.margin, 0) }
  claim if result is some(found) {
    (found == :neither)
      == (@gaps.any(gap => (gap?.gain else 0) <= 0) and @gaps.any(gap => (gap?.gain else 0) >= 0))
  }

  if @gaps.any(gap => gap is none) { return none }
  gaps.conclude(@gaps.filter_map(gap => gap))
}

pub fn Unit.is_clear(self) -> Bool { @conclusion() is some(:partnership | :clash) }

// The units that the marks leave. Those that tie in both rank and time are in cap order.
pub fn shown(whole: Sample, marks: Marks, size: UnitSize, minimum: Minimum) -> List<Unit> {
  spec narrowed = whole.narrow(narrowing_marks(marks))

  // The rows are hidden after they've been ranked, so that changes no figure or rank.
  claim result.map(unit => unit.standing)
    == standings(Ledger(narrowed), size, minimum).filter(row => is_shown(row.players, marks))
  claim every unit in result {
    is_unit(unit.standing.players, size)
      and has_played(unit.standing.players, narrowed)
      and is_shown(unit.standing.players, marks)
      and unit.comes_from(narrowed, minimum)
  }

  // No unit has a rank or a gap from play that mixes situations.
  claim every unit in result {
    (unit.standing.rank is none and every gap in unit.gaps { gap is none })
      or (whole.situation is not none and is_one_situation(whole.possessions))
  }

  play = Ledger(whole.narrow(narrowing_marks(marks)))
  standings(play, size, minimum)
    .filter(row => is_shown(row.players, marks))
    .map(row => with_gaps(row, play, minimum))
}

// Whether a unit's total and each of its gaps are worked out from this play.
spec fn Unit.comes_from(self, play: Sample, minimum: Minimum) -> Bool {
  opaque
  players = @standing.players
  @standing.tally.is_total_of(play_with(play.possessions, players, none))
    and @gaps.size == players.size
    and every index, player in players {
      every without: Tally {
        if without.is_total_of(play_with(play.possessions, players, player)) {
          @gaps[index] == gaps.gap(play.situation, @standing.tally, without, minimum)
        }
      }
    }
}

fn with_gaps(row: Standing, play: Ledger, minimum: Minimum) -> Unit {
  claim result.standing == row
  claim if row.tally.is_total_of(play_with(play.sample.possessions, row.players, none)) {
    result.comes_from(play.sample, minimum)
  }

  without = row.players.map(player => play.total(row.players, missing: player))
  Unit {
    standing: row,
    gaps: without.map(other => gaps.gap(play.sample.situation, row.tally, other, minimum)),
  }
}

// A field player who's marked in only hides rows. Every other mark narrows the play.
fn narrowing_marks(take marks: Marks) -> Marks {
  claim every player: Player {
    mark = (old marks).get(player)
    result.get(player) == if mark == :present and player.role != :keeper { none } else { mark }
  }

  marks.retain((player, mark) => mark == :absent or player.role == :keeper)
  marks
}

fn is_shown(players: [Player], marks: Marks) -> Bool {
  claim result == every player: Player {
    if marks.get(player) == :present and player.role != :keeper { players.has(player) }
  }

  marks.all((player, mark) => mark == :absent or player.role == :keeper or players.has(player))
}

fn standings(play: Ledger, size: UnitSize, minimum: Minimum) -> List<Standing> {
  spec situation = play.sample.situation

  // Each unit of this size that played has one row, and there are no others.
  claim every row in result {
    is_unit(row.players, size) and has_played(row.players, play.sample)
  }

  claim result.all_distinct(row => row.players)
  claim every players: List<Player> {
    if is_unit(players, size) and has_played(players, play.sample) {
      any row in result { row.players == players }
    }
  }

  claim every row in result {
    row.tally.is_total_of(play_with(play.sample.possessions, row.players, none))
  }

  // A unit is unranked just when it has too few possessions, and only better ones push it down.
  claim every row in result {
    (row.rank is none) == not can_judge(situation, row.tally, minimum)
  }

  claim every row in result {
    if row.rank is some(rank) and merit_in(situation, row.tally, minimum) is some(merit) {
      rank == 1 + count_better(result, situation, minimum, merit)
    }
  }

  played = possible_units(size).filter(players => play.has_any_with(players))
  totals = played.map(players => play.total(players))
  ranking.ranked(played, totals, play.sample.situation, minimum)
}

// Every way to choose that many field players, with lower caps first.
fn possible_units(size: Size) -> List<List<Player>> {
  claim every players in result { is_unit(players, size) }
  claim every players: List<Player> {
    if is_unit(players, size) { result.has(players) }
  }

  claim result.all_distinct(players => players)

  if size == 0 { return [[]] }
  smaller_units = possible_units(size - 1)
  var found = List<List<Player>>()
  for done, smaller in smaller_units {
    // No unit is found twice, since each starts with just one of the smaller ones.
    invariant found.all_distinct(players => players)
    invariant every players in found {
      is_unit(players, size) and any at in 0..done { smaller_units[at] == players[..size - 1] }
    }

    invariant every players: List<Player> {
      if is_unit(players, size) and any at in 0..done { smaller_units[at] == players[..size - 1] } {
        found.has(players)
      }
    }

    found.append(with_one_more(smaller))
  }

  prove every players: List<Player> {
    if is_unit(players, size) { is_unit(players[..size - 1], size - 1) }
  }

  found
}

fn with_one_more(smaller: [Player]) -> List<List<Player>> {
  proved require is_unit(smaller, smaller.size)
  claim every players in result {
    is_unit(players, smaller.size + 1) and players[..smaller.size] == smaller
  }

  claim every players: List<Player> {
    if is_unit(players, smaller.size + 1) and players[..smaller.size] == smaller {
      result.has(players)
    }
  }

  claim result.all_distinct(players => players)

  joiners = Player.all.filter(player => can_join(player, smaller))
  larger = joiners.map(player => smaller + [player])
  prove every players: List<Player> {
    if is_unit(players, smaller.size + 1) and players[..smaller.size] == smaller {
      joiners.has(players[smaller.size]) and players == smaller + [players[smaller.size]]
    }
  }

  prove every player in joiners { larger.has(smaller + [player]) }
  prove joiners.all_distinct(player => player) by {
    lists.filter_keeps_distinct(Player.all, player => can_join(player, smaller))
  }

  prove every index, players in larger { players[smaller.size] == joiners[index] }

  larger
}

fn can_join(player: Player, smaller: [Player]) -> Bool {
  player.role != :keeper and smaller.all(other => other.cap < player.cap)
}

// The marks that pick out a unit's play.
pub fn marked_in(players: [Player], take marks: Marks) -> Marks {
  claim every player: Player {
    result.get(player)
      == if players.has(player) { some(Mark.present) } else { (old marks).get(player) }
  }

  for player in players { marks[player] = :present }
  marks
}

// A unit's row adds up the very play that the rates do, once its players are marked in.
pub proof fn a_unit_has_its_players_rates(
  whole: Sample,
  marks: Marks,
  size: UnitSize,
  minimum: Minimum,
  unit: Unit,
) {
  require shown(whole, marks, size, minimum).has(unit)
  claim unit.standing.tally.is_total_of(
    whole.narrow(marked_in(unit.standing.players, marks)).possessions
  )

  players = unit.standing.players
  nobody_is_marked_out(players, whole, marks)
  marked_play(players, marks, narrowing_marks(marks), marked_in(players, marks), whole.possessions)
}

// What the second player adds is the pair's gap to the first alone, and the other way around.
pub proof fn a_unit_of_two_agrees_with_its_pair(
  whole: Sample,
  marks: Marks,
  minimum: Minimum,
  unit: Unit,
  pair: Pair,
) {
  require shown(whole, marks, 2, minimum).has(unit)
  require unit.standing.players == [pair.first, pair.second]
  claim if pair.verdict(whole.narrow(pair.other_marks(marks)), minimum) returns verdict
      and unit.conclusion() returns conclusion {
    match verdict {
      none => conclusion is none
      some(found) => unit.gaps[0] == found.second
        and unit.gaps[1] == found.first
        and conclusion == found.conclusion()
    }
  }

  nobody_is_marked_out(unit.standing.players, whole, marks)
  same_narrowing(pair, marks, narrowing_marks(marks), pair.other_marks(marks), whole.possessions)
  prove identical(whole.narrow(narrowing_marks(marks)), whole.narrow(pair.other_marks(marks)))
  same_verdict(unit, pair, whole.narrow(pair.other_marks(marks)), minimum)
}

// A coach is never told to keep a unit together when the rest did as well without one of its
// players, or to part it when they did as badly. The rates are compared exactly, before rounding.
pub proof fn a_clear_unit_has_no_passenger(
  whole: Sample,
  situation: Situation,
  marks: Marks,
  size: UnitSize,
  minimum: Minimum,
  unit: Unit,
  index: Int,
  without: Tally,
) {
  spec (players, rule) = (unit.standing.players, measure.for_situation(situation))

  require whole.situation == situation
  require shown(whole, marks, size, minimum).has(unit) and 0 <= index < players.size
  require without.is_total_of(
    play_with(whole.narrow(narrowing_marks(marks)).possessions, players, players[index])
  )

  claim if unit.conclusion() == :partnership { not rule.is_no_worse(without, unit.standing.tally) }
  claim if unit.conclusion() == :clash { not rule.is_no_worse(unit.standing.tally, without) }

  both = unit.standing.tally
  prove unit.comes_from(whole.narrow(narrowing_marks(marks)), minimum)
  one_gap(unit, whole.narrow(narrowing_marks(marks)), minimum, index, without)
  if rule.is_no_worse(without, both) {
    measure.merit_keeps_exact_order(rule, without, both, minimum)
  }

  if rule.is_no_worse(both, without) {
    measure.merit_keeps_exact_order(rule, both, without, minimum)
  }
}
