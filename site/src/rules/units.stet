// Ranks units of a few field players, whoever else was in the water with them.
import ./ledger { Ledger }
import ./measure { Minimum }
import ./pairs { Conclusion, Gap }
import ./ranking { Standing }
import ./sample { Marks, Sample }
import ./squad { Player }

pub const smallest = 2
pub const largest = 6

pub type UnitSize = Int where smallest <= it <= largest

// Each player has a gap, to the play that had all the others and not him. It's none if either side
// of that comparison has too few possessions.
pub data Unit { standing: Standing, gaps: List<Gap?> }

pub fn Unit.conclusion(self) -> Conclusion? {
  if @gaps.any(gap => gap is none) { return none }
  pairs.conclude(@gaps.filter_map(gap => gap))
}

pub fn Unit.is_clear(self) -> Bool { @conclusion() is some(:partnership | :clash) }

// The units that the marks leave. Those that tie in both rank and time are in cap order.
pub fn shown(whole: Sample, marks: Marks, size: UnitSize, minimum: Minimum) -> List<Unit> {
  play = Ledger(whole.narrow(narrowing_marks(marks)))
  standings(play, size, minimum)
    .filter(row => is_shown(row.lineup, marks))
    .map(row => Unit { standing: row, gaps: gaps_of(row, play, minimum) })
}

fn gaps_of(row: Standing, play: Ledger, minimum: Minimum) -> List<Gap?> {
  judged_by = measure.for_situation(play.sample.situation)
  row.lineup.map(player => {
    pairs.gap(judged_by, row.tally, play.total(row.lineup, missing: player), minimum)
  })
}

// A field player who's marked in only hides rows. Every other mark narrows the play.
fn narrowing_marks(take marks: Marks) -> Marks {
  marks.retain((player, mark) => mark == :absent or player.role == :keeper)
  marks
}

fn is_shown(players: [Player], marks: Marks) -> Bool {
  marks.all((player, mark) => mark == :absent or player.role == :keeper or players.has(player))
}

fn standings(play: Ledger, size: UnitSize, minimum: Minimum) -> List<Standing> {
  played = possible_units(size).filter(players => play.total(players).seconds > 0)
  totals = played.map(players => play.total(players))
  ranking.ranked(played, totals, measure.for_situation(play.sample.situation), minimum)
}

// Every way to choose that many field players, with lower caps first.
fn possible_units(size: Size) -> List<List<Player>> {
  if size == 0 { return [[]] }
  var found = List<List<Player>>()
  for smaller in possible_units(size - 1) {
    for player in Player.all {
      if player.role != :keeper and smaller.all(other => other.cap < player.cap) {
        found.push(smaller + [player])
      }
    }
  }

  found
}
