// What the table of lineups lists, and what's said about it, on all play and in a situation.
import fields
import ./rules/gaps { Conclusion, Gap }
import ./rules/measure { Ends }
import ./rules/ranking { Standing }
import ./rules/squad { Player }
import ./rules/tally { Tally }
import ./rules/units { Unit }

// The whole lineups, or the units of one size, that fit the marks.
pub type Found = lineups(List<Standing>) | units(List<Unit>)

// Who a row is about. A unit has findings only in a situation.
pub type Subject = lineup(List<Player>) | unit(List<Player>, Findings?)
pub data Findings { gaps: List<Gap?>, conclusion: Conclusion? }

// An unranked row has no rates either, so that sorting by one can't rank it after all.
pub data Ranked { rank: Int, scored: Int?, conceded: Int?, net_rate: Int? }
pub data Row { subject: Subject, tally: Tally, ranked: Ranked? }

pub Row is fields.Fields

// A column that can be sorted names the field of a Row that it's sorted by.
pub table Column | label: Str   | sorts_by: Str? {
  lineup         | "Lineup"     | none
  unit           | "Unit"       | none
  rank           | "Rank"       | "ranked.rank"
  time           | "Time"       | "tally.seconds"
  scored         | "Scored"     | "ranked.scored"
  conceded       | "Conceded"   | "ranked.conceded"
  net_rate       | "Difference" | "ranked.net_rate"
  verdict        | "Verdict"    | none
}

// The name that the data table knows a column by.
pub fn Column.field(self) -> Str { @sorts_by else @name }

// All that differs between a situation and all play. `note` follows `counts` in one paragraph.
pub data Listing {
  rows: List<Row>,
  columns: List<Column>,
  has_rates: Bool,
  has_verdicts: Bool,
  default_sort: Text,
  counts: Text,
  note: Text,
  alert: Text?,
  when_empty: Text,
}

// All play has time and counts alone.
pub fn on_all_play(found: Found) -> Listing {
  rows = match found {
    :lineups(standings) => standings.map(lineup_row)
    :units(all) => all.map(unit => unit_row(unit, none))
  }

  Listing {
    rows,
    columns: [found.column(), :time, :scored, :conceded],
    has_rates: false,
    has_verdicts: false,
    default_sort: "-{Column.time.field()}",
    counts: rows.size.with_noun(found.noun(), "{found.noun()}s"),
    note: ", with their goals in possessions. All play mixes situations, so none is ranked.",
    alert: none,
    when_empty: nothing_fits(found),
  }
}

// `only_clear` leaves just the units that are partnerships or clashes. Whole lineups ignore it.
pub fn in_situation(found: Found, ends: Ends, only_clear: Bool) -> Listing {
  rows = match found {
    :lineups(standings) => standings.map(lineup_row)
    :units(all) => all
      .filter(unit => not only_clear or unit.is_clear())
      .map(unit => unit_row(unit, Findings { gaps: unit.gaps, conclusion: unit.conclusion() }))
  }

  has_verdicts = found is :units(_)
  var columns: List<Column> = [found.column(), :rank, :time]
  columns.append(rate_columns(ends))
  if has_verdicts { columns.push(:verdict) }

  ranked = rows.count(row => row.ranked is not none)
  Listing {
    rows,
    columns,
    has_rates: true,
    has_verdicts,
    default_sort: "{Column.rank.field()},-{Column.time.field()}",
    counts: "{ranked} ranked, {rows.size - ranked} unranked",
    note: ". Rates are per 100 possessions.",
    alert: if ranked == 0 and not rows.is_empty() {
      "None of these {found.noun()}s has enough possessions to be ranked."
    } else {
      none
    },
    when_empty: if found is :units(all) and not all.is_empty() {
      "No unit is beyond luck here."
    } else {
      nothing_fits(found)
    },
  }
}

fn rate_columns(ends: Ends) -> List<Column> {
  match ends {
    :attack => [:scored]
    :defense => [:conceded]
    :both => [:scored, :conceded, :net_rate]
  }
}

fn nothing_fits(found: Found) -> Text { "No {found.noun()} fits what you've chosen." }

pub fn Found.noun(self) -> Str {
  if self is :lineups(_) { "lineup" } else { "unit" }
}

fn Found.column(self) -> Column {
  if self is :lineups(_) { :lineup } else { :unit }
}

fn lineup_row(standing: Standing) -> Row { Row(:lineup(standing.players), standing) }

fn unit_row(unit: Unit, take findings: Findings?) -> Row {
  Row(:unit(unit.standing.players, findings), unit.standing)
}

fn Row.new(take subject: Subject, standing: Standing) -> Row {
  total = standing.tally
  ranked = standing.rank.map(rank => {
    Ranked {
      rank,
      scored: total.ours.goal_rate(),
      conceded: total.theirs.goal_rate(),
      net_rate: total.net_rate(),
    }
  })

  Row { subject, tally: total, ranked }
}

pub fn Row.players(self) -> [Player] {
  match @subject {
    :lineup(players) | :unit(players, _) => players
  }
}

pub fn Row.findings(self) -> Findings? {
  if @subject is :unit(_, findings) { findings } else { none }
}
