// Reads back every panel, on drawn seasons and choices. They're all compared with one reckoning
// from the score sheets, so they have to agree with each other too.
import random { Rng }
import test_tabs { BrowserTab, css, open_tab }
import ./choices { Choices, ChosenMinimum }
import ./reckoning {
  Book, caps, chances, net_rate, ends, figure, four_ways, goal_difference, goals, headline,
  in_goals, is_enough, judged_rate, luck, marked, minutes, percent, rate, record, score, seconds,
  shots, verdict, with_sign, worth,
}
import ./rules/events { Outcome, Side }
import ./rules/pairs { Pair, Part }
import ./rules/possessions { Possession }
import ./rules/sample { Mark }
import ./rules/sheet { Situation }
import ./rules/squad { Player }
import ./rules/timekeeper { keep_time }
import ./rules/units { UnitSize }
import ./words

with test_tabs

// A draw takes seconds, so a generated seed's 200 runs would take too long. Raise this to search.
const draws = 10

fn check_tabs(tab: BrowserTab, play: [Possession]) {
  var times = Map<Text, Int>()
  for each in play {
    head_count = "{each.water.lineup.size - 1} on {each.water.opponents - 1}"
    times.get_or_insert(head_count, 0) += each.to - each.from
  }

  shown = tab.texts(css(".situation small")).filter(label => not label.ends_with(" 0:00"))
  expect shown[0] == minutes(seconds(play))
  expect shown[1..].sorted() == times.map((label, time) => "{label} · {minutes(time)}").sorted()
}

fn check_rates(tab: BrowserTab, play: [Possession], whole: [Possession], chosen: Choices) {
  expect tab.texts(css("#rates b")) == [
    minutes(seconds(play)),
    figure(rate(play, :us)),
    figure(rate(play, :them)),
    with_sign(if chosen.situation is none { goal_difference(play) } else { net_rate(play) }),
  ]

  // No rate is shown from too few possessions without a warning.
  has_thin_rate = Side.all.any(side => 0 < chances(play, side) < chosen.minimum)
  expect (tab.count(css("#rates .badge")) == 0) == (is_enough(play, chosen) and not has_thin_rate)
  check_against_team(tab, play, whole, chosen)
  if chosen.situation is none {
    expect tab.texts(css("#difference dd")) == [in_goals(goal_difference(play))]
  } else {
    margin = "Give or take {luck([play], Side.all).round()} for luck"
    expect tab.texts(css("#difference dd"))[1]
      == if net_rate(play) is none { "Needs play at both ends" } else { margin }
  }

  for side in Side.all {
    if chances(play, side) == 0 { continue }
    earned = play.filter(each => each.side == side).sum(each => each.exclusions_earned)
    lines = tab.texts(css("#goals-{side.name} dd"))[1..3].join(" ")
    expect numbers_in(lines) == [goals(play, side), chances(play, side), earned]
  }
}

// Which rates are compared follows from the warning that the page shows.
fn check_against_team(tab: BrowserTab, play: [Possession], whole: [Possession], chosen: Choices) {
  warning = tab.texts(css("#rates .badge")).join("")
  for (id, own, team, sign, is_judged_by) in [
    ("goals-us", rate(play, :us), rate(whole, :us), 1, ends(chosen) == [:us]),
    ("goals-them", rate(play, :them), rate(whole, :them), -1, ends(chosen) == [:them]),
    ("difference", net_rate(play), net_rate(whole), 1, ends(chosen).size == 2),
  ] {
    is_allowed = warning == "" or (warning.contains("short-handed") and is_judged_by)
    var said = List<Text>()
    if chosen.situation is not none
        and not chosen.marks.is_empty()
        and is_allowed
        and own is some(ours)
        and team is some(usual) {
      gain = sign * (ours - usual)
      way = if gain > 0 { "better" } else { "worse" }
      said.push(if gain == 0 { "Level with the team" } else { "{gain.abs()} {way} than the team" })
    }

    expect tab.texts(css("#{id} dd")).filter(line => line.contains("the team")) == said
  }
}

fn numbers_in(text: Str) -> List<Int> {
  text.replace(",", "").split(' ').list().filter_map(word => word.to_int())
}

fn check_roster(tab: BrowserTab, play: [Possession], chosen: Choices) {
  expect tab.texts(css(".state")) == Player.all.map(player => {
    own = play.filter(each => each.water.lineup.has(player))
    match chosen.marks.get(player) {
      none => percent(seconds(own), seconds(play)).map(share => "{share}%") else "–"
      some(:present) => "In"
      some(:absent) => "Out"
    }
  })
}

// Every shot of a side that had the ball can be seen, both by itself and in a zone.
fn check_charts(tab: BrowserTab, play: [Possession], side: Side) {
  (button, verb) = if side == :us { ("Attack", "taken") } else { ("Defense", "faced") }
  if tab.is_visible(button) { tab.click(button) }
  if not tab.has_text(css("#shots h2"), verb) {
    expect chances(play, side) == 0
    return
  }

  taken = shots(play, side)
  expect numbers_in(tab.texts(css("#shots h2"))[0]) == [taken.size]
  for outcome in Outcome.all {
    count = taken.count(shot => shot.outcome == outcome)
    expect tab.texts(css("#shots .legend b"))[Int(outcome)] == "{count}"
    expect tab.count(css("#pool .mark.{outcome.name}")) == count
    expect tab.count(css("#goal-mouth .mark.{outcome.name}"))
      == if outcome == :blocked { 0 } else { count }
  }

  check_credits(tab, play, side)

  // What's drawn later covers what was drawn before it.
  expect tab.count(css("#shots svg .mark.goal ~ .mark:not(.goal)")) == 0

  tab.click("Zones")
  expect zone_totals(tab, "pool") == (goals(play, side), taken.size)
  expect zone_totals(tab, "goal-mouth")
    == (goals(play, side), taken.count(shot => shot.outcome is :goal | :saved))
  tab.click("Each shot")
}

// The scorers have all the goals that the rates count, and the goalkeepers all the saves.
fn check_credits(tab: BrowserTab, play: [Possession], side: Side) {
  shown = tab.texts(css(".credits :is(.cap, small, b)")).chunks(3).map(credit => credit.join(" "))
  expect shown == reckoning.credits(play, side)

  made = tab.texts(css(".credits b")).sum(figures => numbers_in(figures.replace("/", " "))[0])
  if side == :them {
    expect made == shots(play, side).count(shot => shot.outcome == :saved)
  } else if chances(play, side) > 0 {
    expect made == numbers_in(tab.texts(css("#goals-us dd"))[1])[0]
  }
}

fn zone_totals(tab: BrowserTab, chart: Str) -> (Int, Int) {
  zones = tab.texts(css("#{chart} .count"))
    .filter(text => text != "no shots")
    .map(text => numbers_in(text))
  (zones.sum(zone => zone[0]), zones.sum(zone => zone[1]))
}

fn check_four_ways(tab: BrowserTab, whole: [Possession], chosen: Choices) {
  parts = four_ways(whole, chosen)
  expect tab.texts(css(".way .record"))
    == parts.map(own => "{minutes(seconds(own))} · {record(own, chosen)}")
  if chosen.situation is none {
    expect tab.count(css(".way :is(b, .band, .ball)")) == 0
  } else {
    expect tab.texts(css(".way b"))
      == parts.map(own => if is_enough(own, chosen) { headline(own, chosen) } else { "–" })
    expect tab.count(css(".way .ball")) == parts.count(own => is_enough(own, chosen))
    check_bands(tab, parts, whole, chosen)
  }

  (said, color) = verdict(parts, chosen)
  expect tab.texts(css(".verdict")) == [said]
  for name in ["better", "worse"] {
    expect (tab.count(css(".verdict.{name}")) == 1) == (color == name)
  }
}

// The team's rate is at 50%, and the band that reaches furthest from it touches an edge.
fn check_bands(tab: BrowserTab, parts: [List<Possession>], whole: [Possession], chosen: Choices) {
  team = judged_rate(whole, chosen) else return
  var bands = Map<Text, (F64, F64)>()
  for index, own in parts {
    if is_enough(own, chosen) and judged_rate(own, chosen) is some(found) {
      bands["#way-{Part.all[index].name}"] = (F64(found - team), luck([own], ends(chosen)))
    }
  }

  reach = bands.map((_, band) => band.0.abs() + band.1).max() else return
  for row, (lead, margin) in bands {
    at = [lead - margin, lead, lead + margin].map(each => (50.0 + 50.0 * each / reach).round())
    expect style_percent(tab, "{row} .band", "left") == at[0]
    expect style_percent(tab, "{row} .band", "width") == at[2] - at[0]
    expect style_percent(tab, "{row} .ball", "left") == at[1]
  }
}

fn style_percent(tab: BrowserTab, selector: Str, property: Str) -> F64? {
  style = try tab.attribute(css(selector), "style")
  (try style.cut_text("{property}: ").1).cut('%').0.to_float()
}

fn check_grid(tab: BrowserTab, whole: [Possession], chosen: Choices) {
  team = worth(whole, chosen)
  var cells = List<Text>(), worse = List<Text>()
  for first in Player.all {
    with_first = whole.filter(each => each.water.lineup.has(first))
    for second in Player.all {
      if first == second { continue }
      with_both = with_first.filter(each => each.water.lineup.has(second))
      play = marked(with_both, chosen, ignored: [first, second])
      cell: Text = match chosen.situation {
        none if not play.is_empty() => "{seconds(play) / 60}"
        some(_) if is_enough(play, chosen) => headline(play, chosen)
        else => "·"
      }

      cells.push(cell)
      if worth(play, chosen) is some(own) and own < (team else own) { worse.push(cell) }
    }
  }

  expect tab.texts(css("#pairs .cell")) == cells
  expect tab.texts(css("#pairs .cell.worse")) == worse

  has_rate = ends(chosen).all(side => chances(whole, side) > 0)
  usual = if has_rate { "the team's {headline(whole, chosen)}" } else { "the team" }
  expect tab.texts(css("#pairs .key span"))[0]
    == if chosen.situation is none {
      "Whole minutes together"
    } else {
      "Worse than {usual}" + "Better"
    }
}

// Reads every page of a table that should have that many rows.
fn read_table(tab: BrowserTab, row_count: Int) -> List<Text> {
  var shown = List<Text>()
  for page in 0..row_count.ceil_div(10) {
    if page > 0 { tab.click("Next page") }
    shown.append(tab.texts(css("#lineups tbody tr")))
  }

  if row_count > 10 { tab.click("Page 1") }
  shown
}

fn check_counts(tab: BrowserTab, rows: Int, ranked: Int, chosen: Choices) {
  shown = tab.texts(css("#lineups .counts"))
  if chosen.situation is none {
    noun = if chosen.unit_size is none { "lineup" } else { "unit" }
    expect shown == ["{rows} {noun}{if rows == 1 { "" } else { "s" }}"]
  } else {
    expect shown == ["{ranked} ranked, {rows - ranked} unranked"]
  }
}

// Lineups that tie in both rank and time may be in either order.
fn check_lineups(tab: BrowserTab, whole: [Possession], chosen: Choices) {
  groups = whole.group_by(each => each.water.lineup)
  worths = groups.values().filter_map(play => worth(play, chosen))
  var order = Map<Text, (Int, Int)>(), ranked = 0
  for lineup, play in groups {
    if marked(play, chosen).is_empty() { continue }
    rank = worth(play, chosen).map(own => 1 + worths.count(other => other > own))
    if rank is not none { ranked += 1 }
    order["{caps(lineup)} {lineup_figures(play, rank, chosen)}"] =
      (rank else groups.size + 1, -seconds(play))
  }

  check_counts(tab, order.size, ranked, chosen)
  shown = read_table(tab, order.size)
  expect shown.sorted() == order.keys().sorted()
  expect shown == shown.sorted_by(row => order[row])
}

fn check_units(tab: BrowserTab, size: Int, whole: [Possession], chosen: Choices) {
  fitting = reckoning.units_of(size, whole, chosen)
  only_clear = chosen.only_clear_units and chosen.situation is not none
  left = fitting.filter(unit => not only_clear or unit.verdict() is "Partnership" | "Clash")
  ranked = left.count(unit => unit.rank is not none)
  check_counts(tab, left.size, ranked, chosen)
  expect tab.is_visible("No unit fits what you've chosen.") == fitting.is_empty()
  expect tab.is_visible("No unit is beyond luck here.")
    == (left.is_empty() and not fitting.is_empty())
  expect read_table(tab, left.size) == left.map(unit => {
    if chosen.situation is none {
      return "{caps(unit.players)} {lineup_figures(unit.play, none, chosen)}"
    }

    var row = ""
    for index, player in unit.players {
      gap = unit.gaps[index].map(((gain, margin)) => "{with_sign(gain)} ±{margin}") else "–"
      row.add("{caps([player])} {gap} ")
    }

    "{row}{lineup_figures(unit.play, unit.rank, chosen)} {unit.verdict()}"
  })
}

fn lineup_figures(play: [Possession], rank: Int?, chosen: Choices) -> Text {
  if chosen.situation is none {
    records = Side.all.map(side => "{goals(play, side)} in {chances(play, side)}")
    return "{minutes(seconds(play))} {records.join(" ")}"
  }

  var row = "{if rank is none { "Unranked" } else { figure(rank) }} {minutes(seconds(play))}"
  for side in ends(chosen) {
    row.add(" {figure(if rank is none { none } else { rate(play, side) })}")
    row.add(" {goals(play, side)} in {chances(play, side)}")
  }

  if ends(chosen).size == 2 {
    row.add(" {with_sign(if rank is none { none } else { net_rate(play) })}")
  }

  row
}

// It stops on both sides of our last exclusion, and at the last second.
fn check_replay(tab: BrowserTab, book: Book, selected: [Possession], round: Int) {
  sheet = book.sheets[round - 1]
  notes = book.notes.filter(each => each.round == round)
  calls = sheet.exclusions.filter(each => each.who != :theirs)
  expect tab.count(css("#rota .stretch rect")) == notes.sum(each => each.water.lineup.size)
  expect tab.count(css("#rota .selected")) == selected.count(each => each.round == round)
  expect tab.count(css("#rota .exclusion")) == calls.size

  readings = keep_time(sheet)
  called: Int = calls.last()?.second else 1
  for second in [called - 1, called, 1919] {
    tab.type("Moment of the match", "{second}")
    now = readings[second]
    board = tab.texts(css(".board > *"))
    whose = if now.ball == :us { "our" } else { "their" }
    expect board[0] == score(sheet, second)
    expect board[2] == "{now.water.lineup.size - 1} on {now.water.opponents - 1}, {whose} ball"
    expect tab.texts(css("#in-water .lineup")).join("") == caps(now.water.lineup)
    expect tab.texts(css("#excluded .lineup")).join("") == caps(now.barred)
  }
}

fn check_page(tab: BrowserTab, book: Book, chosen: Choices) {
  whole = book.in_situation(chosen)
  selected = marked(whole, chosen)
  check_tabs(tab, book.in_matches(chosen))
  check_rates(tab, selected, whole, chosen)
  check_roster(tab, selected, chosen)
  for side in Side.all { check_charts(tab, selected, side) }
  check_four_ways(tab, whole, chosen)
  check_grid(tab, whole, chosen)
  if chosen.unit_size is some(size) {
    check_units(tab, size, whole, chosen)
  } else {
    check_lineups(tab, whole, chosen)
  }

  check_replay(tab, book, selected, chosen.round else 1)
}

fn draw_pair(edit rng: Rng) -> Pair {
  two = rng.sample(Player.all, 2)
  Pair { first: two[0], second: two[1] }
}

// The three common situations. Most choices that Stet would generate select no play at all.
fn draw_situation(edit rng: Rng) -> Situation {
  (ours, theirs) = [(7, 7), (7, 6), (6, 7)][rng.below(3)]
  Situation { ours, theirs }
}

fn draw_choices(edit rng: Rng) -> Choices {
  var chosen = Choices { season: u16(rng.below(65536)) }
  chosen.situation = draw_situation(edit rng)
  chosen.pair = draw_pair(edit rng)
  chosen.minimum = 5 + rng.below(if rng.chance(0.7) { 4 } else { 56 })
  if rng.chance(0.4) { chosen.round = 1 + rng.below(22) }
  count = rng.below(4)
  for player in rng.sample(Player.all, count) {
    chosen.marks[player] = if rng.chance(0.5) { :present } else { :absent }
  }

  chosen
}

test "the panels agree with the score sheets at drawn addresses" {
  set_time_limit(180s)
  var rng = random.new(each(0..draws))
  chosen = draw_choices(edit rng)
  check_page(open_tab("/{chosen.address()}"), Book(chosen.season), chosen)
}

test "the panels agree with the score sheets in matches that a draw would seldom find" {
  set_time_limit(180s)
  (season, round, ours, minimum) = each(
    (39, 19, 6, 5),    // We run out of substitutes, and attack five times.
    (39, 19, 6, 6),    // Those attacks are too few, while theirs are enough.
    (16369, 1, 5, 5),  // Two who foul out aren't replaced.
    (53, 15, 6, 5),    // An excluded player is replaced between quarters.
    (1, 3, 2, 5),      // This head count never comes up.
  )
  chosen = Choices { season: u16(season), round, situation: Situation { ours, theirs: 7 }, minimum }

  check_page(open_tab("/{chosen.address()}"), Book(season), chosen)
}

// Each player is marked in, with the minimum at each end's possessions and just past them.
test "the rates are compared with the team's just when their warning allows" {
  set_time_limit(720s)
  (ours, theirs) = each((7, 7), (7, 6), (6, 7))
  var chosen = Choices { season: 39, round: 19, situation: Situation { ours, theirs } }
  whole = Book(chosen.season).in_situation(chosen)
  tab = open_tab("/{chosen.address()}")
  for player in Player.all {
    chosen.marks = Map.of([player], each => (each, Mark.present))
    play = marked(whole, chosen)
    counts = Side.all.map(side => chances(play, side))
    for minimum in Set.of(counts.flat_map(count => [count, count + 1])) {
      chosen.minimum = ChosenMinimum.of(minimum) else continue
      tab.visit("/{chosen.address()}")
      check_rates(tab, play, whole, chosen)
    }
  }
}

test "units of each size agree with the score sheets, under drawn choices" {
  set_time_limit(300s)
  size = each(2..7)
  var rng = random.new(size)
  var chosen = Choices { season: u16(rng.below(65536)), unit_size: size }
  book = Book(chosen.season)
  tab = open_tab("/{chosen.address()}")
  check_units(tab, size, book.in_situation(chosen), chosen)
  for _ in 0..draws / 3 {
    chosen = Choices { ..draw_choices(edit rng), season: chosen.season, unit_size: size }
    tab.visit("/{chosen.address()}")
    whole = book.in_situation(chosen)
    check_units(tab, size, whole, chosen)
    tab.click("Only partnerships and clashes")
    check_units(tab, size, whole, Choices { ..chosen, only_clear_units: true })
  }
}

test "every panel follows a click on a unit" {
  set_time_limit(180s)
  size = each(2, 5)
  var chosen = Choices { season: 39, situation: Situation { ours: 6, theirs: 7 }, unit_size: size }
  chosen.marks[:bodnar] = :present
  chosen.marks[:lantos] = :absent
  book = Book(chosen.season)
  tab = open_tab("/{chosen.address()}")
  players = reckoning.units_of(size, book.in_situation(chosen), chosen)[0].players
  tab.click(css("#lineups tbody tr:first-child button"))
  for player in players { chosen.marks[player] = :present }
  if size == 2 { chosen.pair = Pair { first: players[0], second: players[1] } }
  check_page(tab, book, chosen)
}

test "on All play, the panels agree with the score sheets under drawn choices" {
  set_time_limit(300s)
  size: UnitSize? = each(none, 2, 4, 6)
  var rng = random.new(100 + (size else 0))
  var chosen = Choices { ..draw_choices(edit rng), situation: none, unit_size: size }
  chosen.only_clear_units = rng.chance(0.5)
  check_page(open_tab("/{chosen.address()}"), Book(chosen.season), chosen)
}

// In this match, we have five, six and seven in the water.
test "on All play, every panel follows a click on a lineup of any size" {
  set_time_limit(180s)
  var chosen = Choices { season: 16369, round: 1, situation: none }
  book = Book(chosen.season)
  tab = open_tab("/{chosen.address()}")
  check_page(tab, book, chosen)
  tab.type("Rows per page", "100")
  play = book.in_situation(chosen)
  for size in 5..=7 {
    lineup = play.filter(each => each.water.lineup.size == size)[0].water.lineup
    tab.click(words.names(lineup))
    own = play.filter(each => each.water.lineup == lineup)
    chosen.marks = Map.of(lineup, player => (player, Mark.present))
    check_rates(tab, own, play, chosen)
    for side in Side.all { check_charts(tab, own, side) }
    check_replay(tab, book, own, 1)
    tab.click("Clear")
  }
}

// The time, each side's goals and possessions, and each side's shots, as the page has them.
fn read_totals(tab: BrowserTab) -> List<Int> {
  clock = numbers_in(tab.texts(css("#time b"))[0].replace(":", " "))
  var totals: List<Int> = [60 * clock[0] + clock[1]]
  for (side, button, verb) in [("us", "Attack", "taken"), ("them", "Defense", "faced")] {
    counts = numbers_in(tab.texts(css("#goals-{side} dd"))[1])
    if counts.is_empty() { totals.extend([0, 0]) } else { totals.extend(counts) }
    if tab.is_visible(button) { tab.click(button) }
    heading = tab.texts(css("#shots h2"))[0]
    totals.push(if heading.ends_with(verb) { numbers_in(heading)[0] } else { 0 })
  }

  totals
}

test "All play shows the sums of what the other tabs show" {
  set_time_limit(180s)
  tab = open_tab(
    "/?play=all&{each("in=4&out=9", "season=39&match=19", "season=16369&match=1&out=3")}"
  )
  all = read_totals(tab)
  var sums = List.filled(all.size, 0)
  for label in tab.texts(css(".situation small"))[1..] {
    tab.click(css(".situation", showing: label))
    for index, total in read_totals(tab) { sums[index] += total }
  }

  expect all == sums and all.all(total => total > 0)
}

test "with no marks, each match's goals and difference on All play are those of its title's score" {
  set_time_limit(180s)
  tab = open_tab("/?season={each(39, 1)}&play=all&match=1")
  for index, title in tab.texts(css("[aria-label=Match] option"))[1..] {
    tab.type("Match", "{index + 1}")
    scored = Side.all.map(side => numbers_in(tab.texts(css("#goals-{side.name} dd"))[1])[0])
    expect title.ends_with(", {scored[0]}–{scored[1]}")
    expect tab.texts(css("#difference dd")) == [in_goals(scored[0] - scored[1])]
  }
}

fn every_pair() -> List<Pair> {
  Player.all.flat_map(first => {
    Player.all.filter(second => second != first).map(second => Pair { first, second })
  })
}

// Few pairs are beyond luck, so the reckoning sorts them by their verdicts, and one of each is
// drawn.
test "each kind of verdict agrees with the score sheets, in each kind of play" {
  set_time_limit(180s)
  (ours, theirs) = each((7, 7), (7, 6), (6, 7))
  var rng = random.new(100 * ours + theirs)
  var chosen = Choices { situation: Situation { ours, theirs } }
  var wanted: List<(Text, Text)> = [
    ("Both gaps", "better"),
    ("Both gaps", "worse"),
    ("Luck could", ""),
    ("neither", ""),
    ("level", ""),
    ("too few", ""),
  ]
  tab = open_tab("/?match=1")
  for _ in 0..draws {
    if wanted.is_empty() { break }
    chosen.season = u16(rng.below(65536))
    whole = Book(chosen.season).in_situation(chosen)
    pairs = every_pair()
    for pair in rng.sample(pairs, pairs.size) {
      chosen.pair = pair
      (said, color) = verdict(four_ways(whole, chosen), chosen)
      kind = wanted.find_where(each => said.contains(each.0) and color == each.1) else continue
      wanted.remove(kind)
      tab.visit("/{chosen.address()}")
      check_four_ways(tab, whole, chosen)
    }
  }

  expect wanted == []
}

type Control = cap | situation | round | cell | way | minimum

// Uses one control, and notes in `chosen` what that ought to change.
fn use_control(tab: BrowserTab, control: Control, edit chosen: Choices, edit rng: Rng) {
  match control {
    :cap => {
      player = Player.all[rng.below(Player.all.size)]
      tab.click(css("#player-{player.cap}"))
      chosen.click(player)
    }
    :situation => {
      situation = draw_situation(edit rng)
      tab.click(css(".situation", showing: "{situation.ours - 1} on {situation.theirs - 1}"))
      chosen.situation = situation
    }
    :round => {
      round = 1 + rng.below(22)
      tab.type("Match", "{round}")
      chosen.round = round
    }
    :cell => {
      chosen.pair = draw_pair(edit rng)
      tab.click(css("#pair-{chosen.pair.first.cap}-{chosen.pair.second.cap}"))
    }
    :way => {
      (first, second) = (chosen.pair.first, chosen.pair.second)
      tab.click(css("#way-first_alone"))
      if chosen.marks.get(first) == :present and chosen.marks.get(second) == :absent {
        chosen.marks.retain((player, _) => player != first and player != second)
      } else {
        chosen.marks[first] = :present
        chosen.marks[second] = :absent
      }
    }
    :minimum => {
      chosen.minimum = 5 + rng.below(10)
      tab.type("Fewest possessions", "{chosen.minimum}")
    }
  }
}

test "no panel is left behind as the coach goes from one control to another" {
  set_time_limit(300s)
  var rng = random.new(each(0..draws / 3))
  var chosen = Choices { season: u16(rng.below(65536)) }
  tab = open_tab("/?season={chosen.season -% 1}")
  tab.click("Another season")
  book = Book(chosen.season)
  for control in rng.sample(Control.all, Control.all.size) {
    use_control(tab, control, edit chosen, edit rng)
    check_page(tab, book, chosen)
  }
}
