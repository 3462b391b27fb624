// The lineups of the chosen situation. Marks hide rows, but don't change anyone's rank.
import fields
import extra/data_table
import ./cap { Lineup }
import ../choices { highest_minimum, lowest_minimum }
import ../dashboard
import ../rules/measure { Measure }
import ../rules/ranking { Standing }
import ../rules/sample { Mark, Marks }
import ../rules/squad { Player }
import ../rules/tally { Attack }
import ../words

// An unranked lineup has no rates, so that sorting by one can't rank it after all.
data Row {
  rank: Int?,
  lineup: List<Player>,
  seconds: Int,
  scored: Int?,
  conceded: Int?,
  difference: Int?,
  our_record: Text,
  their_record: Text,
}

pub Row is fields.Fields

fn Row.new(standing: Standing) -> Row {
  (total, is_ranked) = (standing.tally, standing.rank is not none)
  Row {
    rank: standing.rank,
    lineup: standing.lineup,
    seconds: total.seconds,
    scored: if is_ranked { total.ours.goal_rate() } else { none },
    conceded: if is_ranked { total.theirs.goal_rate() } else { none },
    difference: if is_ranked { total.net_rate() } else { none },
    our_record: record(total.ours),
    their_record: record(total.theirs),
  }
}

fn record(attack: Attack) -> Text { "{attack.goals} in {attack.possessions}" }

fn columns_for(judged_by: Measure) -> List<data_table.Column> {
  var columns: List<data_table.Column> = [
    data_table.column("lineup", "Lineup", has_data: false),
    data_table.column("rank", "Rank"),
    data_table.column("seconds", "Time"),
  ]
  if judged_by != :conceding { columns.push(data_table.column("scored", "Scored")) }
  if judged_by != :scoring { columns.push(data_table.column("conceded", "Conceded")) }
  if judged_by == :net { columns.push(data_table.column("difference", "Difference")) }
  columns
}

pub view Lineups() {
  var query = data_table.Query { page_size: 10 }

  live minimum = dashboard.chosen.minimum
  live standings = ranking.standings(dashboard.whole, @minimum)
  live rows = @standings
    .filter(each => sample.fits(each.lineup, dashboard.chosen.marks))
    .map(each => Row(each))
  live ranked = @rows.count(row => row.rank is not none)
  live columns = columns_for(dashboard.judged_by)
  live table = data_table.table(
    @rows,
    row => words.names(row.lineup),
    @columns,
    @query,
    default_sort: "rank,-seconds",
    on.query: @query = value,
  )

  // A new list would otherwise open on a later page, where its best lineups can't be seen.
  task return_to_first_page {
    restart on @rows

    @query.page = 1
  }

  <section class="panel" id="lineups">
    <header>
      <hgroup>
        <h2>"Lineups at {words.head_count(dashboard.chosen.situation)}"</h2>
        <p class="note">
          <span class="counts">"{@ranked} ranked, {@rows.size - @ranked} unranked"</span>
          ". Rates are per 100 possessions. Click a lineup to filter the page by it."
        </p>
      </hgroup>
      <label>
        <span>
          "Judge by at least "
          <b>"{@minimum}"</b>
          " possessions"
          if dashboard.judged_by == :net { " each way" }
        </span>
        <input
          type="range"
          aria-label="Fewest possessions"
          min={lowest_minimum}
          max={highest_minimum}
          value={@minimum}
          on.input={dashboard.choose(it => it.minimum = value, drag: "minimum")}
        />
      </label>
    </header>
    if @ranked == 0 and not @rows.is_empty() {
      <p class="alert">"None of these lineups has enough possessions to be ranked."</p>
    }
    <data_table.Table table={@table} label="Lineups" empty="No lineup fits what you've chosen.">
      view cell(row, field) { <Cell row={row} field={field}/> }
    </data_table.Table>
    <data_table.Footer table={@table} class="pages"/>
  </section>
}

view Cell(row: Row, field: Str) {
  match field {
    "rank" if row.rank is none => <small class="rank">"Unranked"</small>
    "rank" => <b class="rank">{words.plain(row.rank)}</b>
    "lineup" => <LineupButton players={row.lineup}/>
    "seconds" => <span class="time">{words.duration(row.seconds)}</span>
    "scored" => <span class="scored">
      "{words.plain(row.scored)} "<small>{row.our_record}</small>
    </span>
    "conceded" => <span class="conceded">
      "{words.plain(row.conceded)} "<small>{row.their_record}</small>
    </span>
    else => <b class="difference">{words.signed(row.difference)}</b>
  }
}

view LineupButton(players: List<Player>) {
  live marks: Marks = Map.of(players, player => (player, Mark.present))
  live is_marked = dashboard.chosen.marks == @marks

  fn toggle() {
    next: Marks = if @is_marked { Map() } else { @marks }
    dashboard.choose(it => it.marks = copy next)
  }

  <button
    class="plain"
    aria-label={words.names(players)}
    aria-pressed={@is_marked}
    on.click={toggle()}
  >
    <Lineup players={players}/>
  </button>
}
