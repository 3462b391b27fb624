// The whole lineups of the chosen situation, or its units of one size. Marks hide lineups, but
// don't change their ranks. rules/units.stet says what they do to units. On all play they're
// listed with their time and counts alone.
import fields
import extra/data_table
import ./cap { Lineup }
import ./lineup_controls { MinimumSlider, OnlyClearSwitch, Sizes }
import ../dashboard
import ../rules/measure { Measure }
import ../rules/pairs { Conclusion, Gap }
import ../rules/ranking { Standing }
import ../rules/sample { Marks }
import ../rules/squad { Player }
import ../rules/tally { Attack }
import ../rules/units { Unit }
import ../words

// An unranked lineup has no rates, so that sorting by one can't rank it after all.
data Row {
  rank: Int?,
  lineup: List<Player>,
  seconds: Int,
  scored: Int?,
  conceded: Int?,
  difference: Int?,
  our_record: Text,
  their_record: Text,
  gaps: List<Gap?> = [],
  conclusion: Conclusion? = none,
}

pub Row is fields.Fields

fn Row.new(standing: Standing) -> Row {
  (total, is_ranked) = (standing.tally, standing.rank is not none)
  Row {
    rank: standing.rank,
    lineup: standing.lineup,
    seconds: total.seconds,
    scored: if is_ranked { total.ours.goal_rate() } else { none },
    conceded: if is_ranked { total.theirs.goal_rate() } else { none },
    difference: if is_ranked { total.net_rate() } else { none },
    our_record: record(total.ours),
    their_record: record(total.theirs),
  }
}

fn unit_row(unit: Unit) -> Row {
  Row { ..Row(unit.standing), gaps: unit.gaps, conclusion: unit.conclusion() }
}

fn record(attack: Attack) -> Text { "{attack.goals} in {attack.possessions}" }

fn columns_for(judged_by: Measure, has_units: Bool) -> List<data_table.Column> {
  players = if has_units {
    data_table.column("unit", "Unit", has_data: false)
  } else {
    data_table.column("lineup", "Lineup", has_data: false)
  }

  time = data_table.column("seconds", "Time")
  if judged_by == :unjudged {
    return [
      players,
      time,
      data_table.column("our_record", "Scored", sortable: false, numeric: true),
      data_table.column("their_record", "Conceded", sortable: false, numeric: true),
    ]
  }

  var columns: List<data_table.Column> = [players, data_table.column("rank", "Rank"), time]
  if judged_by != :conceding { columns.push(data_table.column("scored", "Scored")) }
  if judged_by != :scoring { columns.push(data_table.column("conceded", "Conceded")) }
  if judged_by == :net { columns.push(data_table.column("difference", "Difference")) }
  if has_units {
    columns.push(data_table.column("verdict", "Verdict", has_data: false))
  }

  columns
}

pub view Lineups() {
  var query = data_table.Query { page_size: 10 }

  live standings = ranking.standings(dashboard.whole, dashboard.minimum)
  live unit_size = dashboard.chosen.unit_size
  live marks = dashboard.chosen.marks
  live has_verdicts = @unit_size is not none and not dashboard.is_all_play
  live only_clear = @has_verdicts and dashboard.chosen.only_clear_units
  live fitting_units =
    @unit_size.map(size => units.shown(dashboard.whole, @marks, size, dashboard.minimum)) else []
  live rows = if @unit_size is none {
    @standings.filter(each => sample.fits(each.lineup, @marks)).map(each => Row(each))
  } else {
    @fitting_units.filter(unit => not @only_clear or unit.is_clear()).map(unit_row)
  }

  live ranked = @rows.count(row => row.rank is not none)
  live noun = if @unit_size is none { "lineup" } else { "unit" }
  live title: Text = if @unit_size is some(size) { "Units of {size}" } else { "Lineups" }
  live empty: Text = if @fitting_units.is_empty() {
    "No {@noun} fits what you've chosen."
  } else {
    "No unit is beyond luck here."
  }

  live columns = columns_for(dashboard.judged_by, @unit_size is not none)
  live table = data_table.table(
    @rows,
    row => words.names(row.lineup),
    @columns,
    @query,
    default_sort: if dashboard.is_all_play { "-seconds" } else { "rank,-seconds" },
    on.query: @query = value,
  )

  // A new list would otherwise open on a later page, where its best lineups can't be seen.
  task return_to_first_page {
    restart on @rows

    @query.page = 1
  }

  <section class="panel" class.units={@has_verdicts} id="lineups">
    <header>
      <hgroup>
        <h2>"{@title} {words.during(dashboard.chosen.situation)}"</h2>
        <p class="note">
          if dashboard.is_all_play {
            <span class="counts">{@rows.size.with_noun(@noun, "{@noun}s")}</span>
            ", with their goals in possessions. All play mixes situations, so none is ranked."
          } else {
            <span class="counts">"{@ranked} ranked, {@rows.size - @ranked} unranked"</span>
            ". Rates are per 100 possessions."
          }
          " Click a {@noun} to filter the page by it."
        </p>
      </hgroup>
      <MinimumSlider/>
    </header>
    <div class="row controls">
      <Sizes/>
      if @has_verdicts { <OnlyClearSwitch/> }
    </div>
    if @has_verdicts {
      <p class="note gaps">
        "Under each player is how many goals per 100 better the unit did than the rest of it did without him, "
        "± what luck could explain. Gaps don't allow for the other teammates in the water, and among "
        "so many units some will stand out by luck alone."
      </p>
    }
    if @ranked == 0 and not @rows.is_empty() and not dashboard.is_all_play {
      <p class="alert">"None of these {@noun}s has enough possessions to be ranked."</p>
    }
    <data_table.Table table={@table} label={@title} empty={@empty}>
      view cell(row, field) { <Cell row={row} field={field}/> }
    </data_table.Table>
    <data_table.Footer table={@table} class="pages"/>
  </section>
}

view Cell(row: Row, field: Str) {
  match field {
    "rank" if row.rank is none => <small class="rank">"Unranked"</small>
    "rank" => <b class="rank">{words.plain(row.rank)}</b>
    "lineup" => <LineupButton players={row.lineup}/>
    "unit" => <UnitButton players={row.lineup} gaps={row.gaps}/>
    "verdict" => <Verdict conclusion={row.conclusion}/>
    "seconds" => <span class="time">{words.duration(row.seconds)}</span>
    "scored" => <span class="scored">
      "{words.plain(row.scored)} "<small>{row.our_record}</small>
    </span>
    "conceded" => <span class="conceded">
      "{words.plain(row.conceded)} "<small>{row.their_record}</small>
    </span>
    "our_record" => <span class="scored">{row.our_record}</span>
    "their_record" => <span class="conceded">{row.their_record}</span>
    else => <b class="difference">{words.signed(row.difference)}</b>
  }
}

view LineupButton(players: List<Player>) {
  live marks = ranking.marks_for(players, dashboard.chosen.situation)
  live is_marked = dashboard.chosen.marks == @marks

  fn toggle() {
    next: Marks = if @is_marked { Map() } else { @marks }
    dashboard.choose(it => it.marks = copy next)
  }

  <button
    class="plain"
    aria-label={words.names(players)}
    aria-pressed={@is_marked}
    on.click={toggle()}
  >
    <Lineup players={players}/>
  </button>
}

view UnitButton(players: List<Player>, gaps: List<Gap?>) {
  <button
    class="plain"
    aria-label={words.names(players)}
    aria-description={if dashboard.is_all_play { none } else { gaps.map(words.gap).join(", ") }}
    aria-pressed={dashboard.chosen.are_marked_in(players)}
    on.click={dashboard.choose(it => it.click_unit(players))}
  >
    <Lineup players={players}>
      view below(index) {
        if not dashboard.is_all_play {
          <span class="gap">
            if gaps[index] is some(gap) {
              <b>{words.signed(gap.gain)}</b>" ±{gap.margin}"
            } else {
              "–"
            }
          </span>
        }
      }
    </Lineup>
  </button>
}

view Verdict(conclusion: Conclusion?) {
  <span
    class="conclusion"
    class.better={conclusion == :partnership}
    class.worse={conclusion == :clash}
  >
    {label(conclusion)}
  </span>
}

table label(conclusion: Conclusion?) -> Str {
  some(:partnership) => "Partnership"
  some(:clash)       => "Clash"
  some(:maybe_luck)  => "Could be luck"
  some(:neither)     => "Neither"
  none               => "–"
}
