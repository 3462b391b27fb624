// Draws a listing of lineups or units. It keeps the order that the coach chose from one listing to
// the next.
import extra/data_table
import ./cap { Lineup }
import ../dashboard
import ../listing { Column, Findings, Listing, Row }
import ../rules/gaps { Conclusion }
import ../rules/ranking
import ../rules/sample { Marks }
import ../rules/squad { Player }
import ../rules/tally { Attack }
import ../words

pub view LineupTable(listed: Listing, title: Str) {
  var query = data_table.Query { page_size: 10 }

  live rows = listed.rows
  live columns = listed.columns.map(column => table_column(column, listed.has_rates))
  live table = data_table.table(
    @rows,
    row => words.names(row.players()),
    @columns,
    @query,
    default_sort: listed.default_sort,
    on.query: @query = value,
  )

  // A new list would otherwise open on a later page, where its best lineups can't be seen.
  task return_to_first_page {
    restart on @rows

    @query.page = 1
  }

  <data_table.Table
    class="listing"
    class.with-gaps={listed.has_verdicts}
    table={@table}
    label={title}
    empty={listed.when_empty}
  >
    view cell(row, field) {
      <Cell row={row} column={column_with(field)} has_rates={listed.has_rates}/>
    }
  </data_table.Table>
  <data_table.Footer table={@table} class="pages"/>
}

// Without rates, time is all that can be sorted by.
fn table_column(column: Column, has_rates: Bool) -> data_table.Column {
  if column.sorts_by is none {
    return data_table.column(column.field(), column.label, has_data: false)
  }

  data_table.column(column.field(), column.label, sortable: has_rates or column == :time)
}

fn column_with(field: Str) -> Column {
  Column.all.first_where(column => column.field() == field) else panic("each field is a column's")
}

view Cell(row: Row, column: Column, has_rates: Bool) {
  match column {
    :lineup => <LineupButton players={row.players()}/>
    :unit => <UnitButton players={row.players()} findings={row.findings()}/>
    :rank if row.ranked is some(ranked) => <b class="rank">"{ranked.rank}"</b>
    :rank => <small class="rank">"Unranked"</small>
    :time => <span class="time">{words.duration(row.tally.seconds)}</span>
    :scored => <Goals
      class="scored"
      attack={row.tally.ours}
      rate={row.ranked?.scored}
      has_rate={has_rates}
    />
    :conceded => <Goals
      class="conceded"
      attack={row.tally.theirs}
      rate={row.ranked?.conceded}
      has_rate={has_rates}
    />
    :net_rate => <b class="difference">{words.signed(row.ranked?.net_rate)}</b>
    :verdict => <Verdict conclusion={row.findings()?.conclusion}/>
  }
}

view Goals(attack: Attack, rate: Int?, has_rate: Bool, ...span) {
  record = "{attack.goals} in {attack.possessions}"

  <span ...>
    if has_rate { "{words.plain(rate)} "<small>{record}</small> } else { {record} }
  </span>
}

view LineupButton(players: List<Player>) {
  live marks = ranking.marks_for(players, dashboard.situation)
  live is_marked = dashboard.chosen.marks == @marks

  fn toggle() {
    next: Marks = if @is_marked { Map() } else { @marks }
    dashboard.choose(it => it.marks = copy next)
  }

  <button
    class="plain"
    aria-label={words.names(players)}
    aria-pressed={@is_marked}
    on.click={toggle()}
  >
    <Lineup players={players}/>
  </button>
}

view UnitButton(players: List<Player>, findings: Findings?) {
  <button
    class="plain"
    aria-label={words.names(players)}
    aria-description={findings.map(found => found.gaps.map(words.gap).join(", "))}
    aria-pressed={dashboard.chosen.are_marked_in(players)}
    on.click={dashboard.choose(it => it.click_unit(players))}
  >
    <Lineup players={players}>
      view below(index) {
        if findings is some(found) {
          <span class="gap">
            if found.gaps[index] is some(gap) {
              <b>{words.signed(gap.gain)}</b>" ±{gap.margin}"
            } else {
              "–"
            }
          </span>
        }
      }
    </Lineup>
  </button>
}

view Verdict(conclusion: Conclusion?) {
  <span
    class="conclusion"
    class.better={conclusion == :partnership}
    class.worse={conclusion == :clash}
  >
    {label(conclusion)}
  </span>
}

table label(conclusion: Conclusion?) -> Str {
  some(:partnership) => "Partnership"
  some(:clash)       => "Clash"
  some(:maybe_luck)  => "Could be luck"
  some(:neither)     => "Neither"
  none               => "–"
}
