// Compares what each panel shows with what reckoning.tests works out from the score sheets.
import test_tabs { BrowserTab, css }
import ./reading {
  Counts, counts, credits, drawn, numbers_in, read_table, show_shots, style_percent, warnings,
  zone_totals,
}
import ../choices { Choices }
import ../reckoning {
  Book, caps, chances, ends, figure, four_ways, goal_difference, goals, headline, in_goals,
  is_enough, judged_rate, luck, marked, minutes, net_rate, percent, rate, record, score, seconds,
  shots, verdict, with_sign, worth,
}
import ../rules/events { Outcome, Side }
import ../rules/pairs { Part }
import ../rules/possessions { Possession }
import ../rules/squad { Player }
import ../rules/timekeeper { keep_time }

fn check_tabs(tab: BrowserTab, play: [Possession]) {
  var times = Map<Text, Int>()
  for each in play {
    head_count = "{each.water.lineup.size - 1} on {each.water.opponents - 1}"
    times.get_or_insert(head_count, 0) += each.to - each.from
  }

  shown = tab.texts(css(".situation small")).filter(label => not label.ends_with(" 0:00"))
  expect shown[0] == minutes(seconds(play))
  expect shown[1..].sorted() == times.map((label, time) => "{label} · {minutes(time)}").sorted()
}

pub fn check_rates(tab: BrowserTab, play: [Possession], whole: [Possession], chosen: Choices) {
  expect tab.texts(css("#rates b")) == [
    minutes(seconds(play)),
    figure(rate(play, :us)),
    figure(rate(play, :them)),
    with_sign(if chosen.situation is none { goal_difference(play) } else { net_rate(play) }),
  ]

  // No rate is shown from too few possessions without a warning.
  has_thin_rate = Side.all.any(side => 0 < chances(play, side) < chosen.minimum)
  expect warnings(tab).is_empty() == (is_enough(play, chosen) and not has_thin_rate)
  check_against_team(tab, play, whole, chosen)
  if chosen.situation is none {
    expect tab.texts(css("#difference dd")) == [in_goals(goal_difference(play))]
  } else {
    margin = "Give or take {luck([play], Side.all).round()} for luck"
    expect tab.texts(css("#difference dd"))[1]
      == if net_rate(play) is none { "Needs play at both ends" } else { margin }
  }

  for side in Side.all {
    earned = play.filter(each => each.side == side).sum(each => each.exclusions_earned)
    expect counts(tab, side)
      == Counts { goals: goals(play, side), possessions: chances(play, side), exclusions: earned }
  }
}

// Which rates are compared follows from the warning that the page shows.
fn check_against_team(tab: BrowserTab, play: [Possession], whole: [Possession], chosen: Choices) {
  warning = warnings(tab).join("")
  for (id, own, team, sign, is_judged_by) in [
    ("goals-us", rate(play, :us), rate(whole, :us), 1, ends(chosen) == [:us]),
    ("goals-them", rate(play, :them), rate(whole, :them), -1, ends(chosen) == [:them]),
    ("difference", net_rate(play), net_rate(whole), 1, ends(chosen).size == 2),
  ] {
    is_allowed = warning == "" or (warning.contains("short-handed") and is_judged_by)
    var said = List<Text>()
    if chosen.situation is not none
        and not chosen.marks.is_empty()
        and is_allowed
        and own is some(ours)
        and team is some(usual) {
      gain = sign * (ours - usual)
      way = if gain > 0 { "better" } else { "worse" }
      said.push(if gain == 0 { "Level with the team" } else { "{gain.abs()} {way} than the team" })
    }

    expect tab.texts(css("#{id} dd")).filter(line => line.contains("the team")) == said
  }
}

fn check_roster(tab: BrowserTab, play: [Possession], chosen: Choices) {
  expect tab.texts(css(".state")) == Player.all.map(player => {
    own = play.filter(each => each.water.lineup.has(player))
    match chosen.marks.get(player) {
      none => percent(seconds(own), seconds(play)).map(share => "{share}%") else "–"
      some(:present) => "In"
      some(:absent) => "Out"
    }
  })
}

// Every shot of a side that had the ball can be seen, both by itself and in a zone.
pub fn check_charts(tab: BrowserTab, play: [Possession], side: Side) {
  heading = show_shots(tab, side) else {
    expect chances(play, side) == 0
    return
  }

  taken = shots(play, side)
  outcomes = Outcome.all.map(outcome => taken.count(shot => shot.outcome == outcome))
  expect heading == taken.size
  expect tab.texts(css("#shots .legend b")) == outcomes.map(count => "{count}")
  expect drawn(tab, "pool") == outcomes
  expect drawn(tab, "goal-mouth")
    == Outcome.all.map(outcome => if outcome == :blocked { 0 } else { outcomes[Int(outcome)] })

  check_credits(tab, play, side)

  // What's drawn later covers what was drawn before it.
  expect tab.count(css("#shots svg .mark.goal ~ .mark:not(.goal)")) == 0

  tab.click("Zones")
  expect zone_totals(tab, "pool") == (goals(play, side), taken.size)
  expect zone_totals(tab, "goal-mouth")
    == (goals(play, side), taken.count(shot => shot.outcome is :goal | :saved))
  tab.click("Each shot")
}

// The scorers have all the goals that the rates count, and the goalkeepers all the saves.
fn check_credits(tab: BrowserTab, play: [Possession], side: Side) {
  shown = credits(tab)
  expect shown == reckoning.credits(play, side)

  made = shown.sum(credit => numbers_in(credit.replace("/", " "))[1])
  if side == :them {
    expect made == shots(play, side).count(shot => shot.outcome == :saved)
  } else {
    expect made == counts(tab, :us).goals
  }
}

pub fn check_four_ways(tab: BrowserTab, whole: [Possession], chosen: Choices) {
  parts = four_ways(whole, chosen)
  expect tab.texts(css(".way .record"))
    == parts.map(own => "{minutes(seconds(own))} · {record(own, chosen)}")
  if chosen.situation is none {
    expect tab.count(css(".way :is(b, .band, .ball)")) == 0
  } else {
    expect tab.texts(css(".way b"))
      == parts.map(own => if is_enough(own, chosen) { headline(own, chosen) } else { "–" })
    expect tab.count(css(".way .ball")) == parts.count(own => is_enough(own, chosen))
    check_bands(tab, parts, whole, chosen)
  }

  (said, color) = verdict(parts, chosen)
  expect tab.texts(css(".verdict")) == [said]
  for name in ["better", "worse"] {
    expect (tab.count(css(".verdict.{name}")) == 1) == (color == name)
  }
}

// The team's rate is at 50%, and the band that reaches furthest from it touches an edge.
fn check_bands(tab: BrowserTab, parts: [List<Possession>], whole: [Possession], chosen: Choices) {
  team = judged_rate(whole, chosen) else return
  var bands = Map<Text, (F64, F64)>()
  for index, own in parts {
    if is_enough(own, chosen) and judged_rate(own, chosen) is some(found) {
      bands["#way-{Part.all[index].name}"] = (F64(found - team), luck([own], ends(chosen)))
    }
  }

  reach = bands.map((_, band) => band.0.abs() + band.1).max() else return
  for row, (lead, margin) in bands {
    at = [lead - margin, lead, lead + margin].map(each => (50.0 + 50.0 * each / reach).round())
    expect style_percent(tab, "{row} .band", "left") == at[0]
    expect style_percent(tab, "{row} .band", "width") == at[2] - at[0]
    expect style_percent(tab, "{row} .ball", "left") == at[1]
  }
}

fn check_grid(tab: BrowserTab, whole: [Possession], chosen: Choices) {
  team = worth(whole, chosen)
  var cells = List<Text>(), worse = List<Text>()
  for first in Player.all {
    with_first = whole.filter(each => each.water.lineup.has(first))
    for second in Player.all {
      if first == second { continue }
      with_both = with_first.filter(each => each.water.lineup.has(second))
      play = marked(with_both, chosen, ignored: [first, second])
      cell: Text = match chosen.situation {
        none if not play.is_empty() => "{seconds(play) / 60}"
        some(_) if is_enough(play, chosen) => headline(play, chosen)
        else => "·"
      }

      cells.push(cell)
      if worth(play, chosen) is some(own) and own < (team else own) { worse.push(cell) }
    }
  }

  expect tab.texts(css("#pairs .cell")) == cells
  expect tab.texts(css("#pairs .cell.worse")) == worse

  has_rate = ends(chosen).all(side => chances(whole, side) > 0)
  usual = if has_rate { "the team's {headline(whole, chosen)}" } else { "the team" }
  expect tab.texts(css("#pairs .key span"))[0]
    == if chosen.situation is none {
      "Whole minutes together"
    } else {
      "Worse than {usual}" + "Better"
    }
}

fn check_counts(tab: BrowserTab, rows: Int, ranked: Int, chosen: Choices) {
  shown = tab.texts(css("#lineups .counts"))
  if chosen.situation is none {
    noun = if chosen.unit_size is none { "lineup" } else { "unit" }
    expect shown == ["{rows} {noun}{if rows == 1 { "" } else { "s" }}"]
  } else {
    expect shown == ["{ranked} ranked, {rows - ranked} unranked"]
  }
}

// Lineups that tie in both rank and time may be in either order.
fn check_lineups(tab: BrowserTab, whole: [Possession], chosen: Choices) {
  groups = whole.group_by(each => each.water.lineup)
  worths = groups.values().filter_map(play => worth(play, chosen))
  var order = Map<Text, (Int, Int)>(), ranked = 0
  for lineup, play in groups {
    if marked(play, chosen).is_empty() { continue }
    rank = worth(play, chosen).map(own => 1 + worths.count(other => other > own))
    if rank is not none { ranked += 1 }
    order["{caps(lineup)} {lineup_figures(play, rank, chosen)}"] =
      (rank else groups.size + 1, -seconds(play))
  }

  check_counts(tab, order.size, ranked, chosen)
  shown = read_table(tab, order.size)
  expect shown.sorted() == order.keys().sorted()
  expect shown == shown.sorted_by(row => order[row])
}

pub fn check_units(tab: BrowserTab, size: Int, whole: [Possession], chosen: Choices) {
  fitting = reckoning.units_of(size, whole, chosen)
  only_clear = chosen.only_clear_units and chosen.situation is not none
  left = fitting.filter(unit => not only_clear or unit.verdict() is "Partnership" | "Clash")
  ranked = left.count(unit => unit.rank is not none)
  check_counts(tab, left.size, ranked, chosen)
  expect tab.is_visible("No unit fits what you've chosen.") == fitting.is_empty()
  expect tab.is_visible("No unit is beyond luck here.")
    == (left.is_empty() and not fitting.is_empty())
  expect read_table(tab, left.size) == left.map(unit => {
    if chosen.situation is none {
      return "{caps(unit.players)} {lineup_figures(unit.play, none, chosen)}"
    }

    var row = ""
    for index, player in unit.players {
      gap = unit.gaps[index].map(((gain, margin)) => "{with_sign(gain)} ±{margin}") else "–"
      row.add("{caps([player])} {gap} ")
    }

    "{row}{lineup_figures(unit.play, unit.rank, chosen)} {unit.verdict()}"
  })
}

fn lineup_figures(play: [Possession], rank: Int?, chosen: Choices) -> Text {
  if chosen.situation is none {
    records = Side.all.map(side => "{goals(play, side)} in {chances(play, side)}")
    return "{minutes(seconds(play))} {records.join(" ")}"
  }

  var row = "{if rank is none { "Unranked" } else { figure(rank) }} {minutes(seconds(play))}"
  for side in ends(chosen) {
    row.add(" {figure(if rank is none { none } else { rate(play, side) })}")
    row.add(" {goals(play, side)} in {chances(play, side)}")
  }

  if ends(chosen).size == 2 {
    row.add(" {with_sign(if rank is none { none } else { net_rate(play) })}")
  }

  row
}

// It stops on both sides of our last exclusion, and at the last second.
pub fn check_replay(tab: BrowserTab, book: Book, selected: [Possession], round: Int) {
  sheet = book.sheets[round - 1]
  notes = book.notes.filter(each => each.round == round)
  calls = sheet.exclusions.filter(each => each.who != :theirs)
  expect tab.count(css("#rota .stretch rect")) == notes.sum(each => each.water.lineup.size)
  expect tab.count(css("#rota .selected")) == selected.count(each => each.round == round)
  expect tab.count(css("#rota .exclusion")) == calls.size

  readings = keep_time(sheet)
  called: Int = calls.last()?.second else 1
  for second in [called - 1, called, 1919] {
    tab.type("Moment of the match", "{second}")
    now = readings[second]
    board = tab.texts(css(".board > *"))
    whose = if now.ball == :us { "our" } else { "their" }
    expect board[0] == score(sheet, second)
    expect board[2] == "{now.water.lineup.size - 1} on {now.water.opponents - 1}, {whose} ball"
    expect tab.texts(css("#in-water .lineup")).join("") == caps(now.water.lineup)
    expect tab.texts(css("#excluded .lineup")).join("") == caps(now.barred)
  }
}

pub fn check_page(tab: BrowserTab, book: Book, chosen: Choices) {
  whole = book.in_situation(chosen)
  selected = marked(whole, chosen)
  check_tabs(tab, book.in_matches(chosen))
  check_rates(tab, selected, whole, chosen)
  check_roster(tab, selected, chosen)
  for side in Side.all { check_charts(tab, selected, side) }
  check_four_ways(tab, whole, chosen)
  check_grid(tab, whole, chosen)
  if chosen.unit_size is some(size) {
    check_units(tab, size, whole, chosen)
  } else {
    check_lineups(tab, whole, chosen)
  }

  check_replay(tab, book, selected, chosen.round else 1)
}
