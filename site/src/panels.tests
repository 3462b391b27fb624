// Compares every panel with one reckoning from the score sheets, on drawn seasons and choices. So
// the panels have to agree with each other too.
import random { Rng }
import test_tabs { BrowserTab, css, open_tab }
import ./choices { Choices, ChosenMinimum }
import ./reckoning { Book, chances, four_ways, in_goals, marked, verdict }
import ./rules/events { Side }
import ./rules/pairs { Pair }
import ./rules/sample { Mark }
import ./rules/sheet { Situation }
import ./rules/squad { Player }
import ./rules/units { UnitSize }
import ./testing/checks {
  check_charts, check_four_ways, check_page, check_rates, check_replay, check_units,
}
import ./testing/drawing { draw_choices, draw_pair, draw_situation, every_pair }
import ./testing/reading { choose_tab, counts, read_totals }
import ./words

with test_tabs

// A draw takes seconds, so a generated seed's 200 runs would take too long. Raise this to search.
const draws = 10

test "the panels agree with the score sheets at drawn addresses" {
  set_time_limit(180s)
  var rng = random.new(each(0..draws))
  chosen = draw_choices(edit rng)
  check_page(open_tab("/{chosen.address()}"), Book(chosen.season), chosen)
}

test "the panels agree with the score sheets in matches that a draw would seldom find" {
  set_time_limit(180s)
  (season, round, ours, minimum) = each(
    (39, 19, 6, 5),    // We run out of substitutes, and attack five times.
    (39, 19, 6, 6),    // Those attacks are too few, while theirs are enough.
    (16369, 1, 5, 5),  // Two who foul out aren't replaced.
    (53, 15, 6, 5),    // An excluded player is replaced between quarters.
    (1, 3, 2, 5),      // This head count never comes up.
  )
  chosen = Choices { season: u16(season), round, situation: Situation { ours, theirs: 7 }, minimum }

  check_page(open_tab("/{chosen.address()}"), Book(season), chosen)
}

// Each player is marked in, with the minimum at each end's possessions and just past them.
test "the rates are compared with the team's just when their warning allows" {
  set_time_limit(720s)
  (ours, theirs) = each((7, 7), (7, 6), (6, 7))
  var chosen = Choices { season: 39, round: 19, situation: Situation { ours, theirs } }
  whole = Book(chosen.season).in_situation(chosen)
  tab = open_tab("/{chosen.address()}")
  for player in Player.all {
    chosen.marks = Map.of([player], each => (each, Mark.present))
    play = marked(whole, chosen)
    counts = Side.all.map(side => chances(play, side))
    for minimum in Set.of(counts.flat_map(count => [count, count + 1])) {
      chosen.minimum = ChosenMinimum.of(minimum) else continue
      tab.visit("/{chosen.address()}")
      check_rates(tab, play, whole, chosen)
    }
  }
}

test "units of each size agree with the score sheets, under drawn choices" {
  set_time_limit(300s)
  size = each(2..7)
  var rng = random.new(size)
  var chosen = Choices { season: u16(rng.below(65536)), unit_size: size }
  book = Book(chosen.season)
  tab = open_tab("/{chosen.address()}")
  check_units(tab, size, book.in_situation(chosen), chosen)
  for _ in 0..draws / 3 {
    chosen = Choices { ..draw_choices(edit rng), season: chosen.season, unit_size: size }
    tab.visit("/{chosen.address()}")
    whole = book.in_situation(chosen)
    check_units(tab, size, whole, chosen)
    tab.click("Only partnerships and clashes")
    check_units(tab, size, whole, Choices { ..chosen, only_clear_units: true })
  }
}

test "every panel follows a click on a unit" {
  set_time_limit(180s)
  size = each(2, 5)
  var chosen = Choices { season: 39, situation: Situation { ours: 6, theirs: 7 }, unit_size: size }
  chosen.marks[:bodnar] = :present
  chosen.marks[:lantos] = :absent
  book = Book(chosen.season)
  tab = open_tab("/{chosen.address()}")
  players = reckoning.units_of(size, book.in_situation(chosen), chosen)[0].players
  tab.click(css("#lineups tbody tr:first-child button"))
  for player in players { chosen.marks[player] = :present }
  if size == 2 { chosen.pair = Pair { first: players[0], second: players[1] } }
  check_page(tab, book, chosen)
}

test "on All play, the panels agree with the score sheets under drawn choices" {
  set_time_limit(300s)
  size: UnitSize? = each(none, 2, 4, 6)
  var rng = random.new(100 + (size else 0))
  var chosen = Choices { ..draw_choices(edit rng), situation: none, unit_size: size }
  chosen.only_clear_units = rng.chance(0.5)
  check_page(open_tab("/{chosen.address()}"), Book(chosen.season), chosen)
}

// In this match, we have five, six and seven in the water.
test "on All play, every panel follows a click on a lineup of any size" {
  set_time_limit(180s)
  var chosen = Choices { season: 16369, round: 1, situation: none }
  book = Book(chosen.season)
  tab = open_tab("/{chosen.address()}")
  check_page(tab, book, chosen)
  tab.type("Rows per page", "100")
  play = book.in_situation(chosen)
  for size in 5..=7 {
    lineup = play.filter(each => each.water.lineup.size == size)[0].water.lineup
    tab.click(words.names(lineup))
    own = play.filter(each => each.water.lineup == lineup)
    chosen.marks = Map.of(lineup, player => (player, Mark.present))
    check_rates(tab, own, play, chosen)
    for side in Side.all { check_charts(tab, own, side) }
    check_replay(tab, book, own, 1)
    tab.click("Clear")
  }
}

test "All play shows the sums of what the other tabs show" {
  set_time_limit(180s)
  tab = open_tab(
    "/?play=all&{each("in=4&out=9", "season=39&match=19", "season=16369&match=1&out=3")}"
  )
  all = read_totals(tab)
  var sums = List.filled(all.size, 0)
  for label in tab.texts(css(".situation small"))[1..] {
    choose_tab(tab, label)
    for index, total in read_totals(tab) { sums[index] += total }
  }

  expect all == sums and all.all(total => total > 0)
}

test "with no marks, each match's goals and difference on All play are those of its title's score" {
  set_time_limit(180s)
  tab = open_tab("/?season={each(39, 1)}&play=all&match=1")
  for index, title in tab.texts(css("[aria-label=Match] option"))[1..] {
    tab.type("Match", "{index + 1}")
    scored = Side.all.map(side => counts(tab, side).goals)
    expect title.ends_with(", {scored[0]}–{scored[1]}")
    expect tab.texts(css("#difference dd")) == [in_goals(scored[0] - scored[1])]
  }
}

// Few pairs are beyond luck, so the reckoning sorts them by their verdicts, and one of each is
// drawn.
test "each kind of verdict agrees with the score sheets, in each kind of play" {
  set_time_limit(180s)
  (ours, theirs) = each((7, 7), (7, 6), (6, 7))
  var rng = random.new(100 * ours + theirs)
  var chosen = Choices { situation: Situation { ours, theirs } }
  var wanted: List<(Text, Text)> = [
    ("Both gaps", "better"),
    ("Both gaps", "worse"),
    ("Luck could", ""),
    ("neither", ""),
    ("level", ""),
    ("too few", ""),
  ]
  tab = open_tab("/?match=1")
  for _ in 0..draws {
    if wanted.is_empty() { break }
    chosen.season = u16(rng.below(65536))
    whole = Book(chosen.season).in_situation(chosen)
    pairs = every_pair()
    for pair in rng.sample(pairs, pairs.size) {
      chosen.pair = pair
      (said, color) = verdict(four_ways(whole, chosen), chosen)
      kind = wanted.find_where(each => said.contains(each.0) and color == each.1) else continue
      wanted.remove(kind)
      tab.visit("/{chosen.address()}")
      check_four_ways(tab, whole, chosen)
    }
  }

  expect wanted == []
}

type Control = cap | situation | round | cell | way | minimum

// Uses one control, and notes in `chosen` what that ought to change.
fn use_control(tab: BrowserTab, control: Control, edit chosen: Choices, edit rng: Rng) {
  match control {
    :cap => {
      player = Player.all[rng.below(Player.all.size)]
      tab.click(css("#player-{player.cap}"))
      chosen.click(player)
    }
    :situation => {
      situation = draw_situation(edit rng)
      choose_tab(tab, "{situation.ours - 1} on {situation.theirs - 1}")
      chosen.situation = situation
    }
    :round => {
      round = 1 + rng.below(22)
      tab.type("Match", "{round}")
      chosen.round = round
    }
    :cell => {
      chosen.pair = draw_pair(edit rng)
      tab.click(css("#pair-{chosen.pair.first.cap}-{chosen.pair.second.cap}"))
    }
    :way => {
      (first, second) = (chosen.pair.first, chosen.pair.second)
      tab.click(css("#way-first_alone"))
      if chosen.marks.get(first) == :present and chosen.marks.get(second) == :absent {
        chosen.marks.retain((player, _) => player != first and player != second)
      } else {
        chosen.marks[first] = :present
        chosen.marks[second] = :absent
      }
    }
    :minimum => {
      chosen.minimum = 5 + rng.below(10)
      tab.type("Fewest possessions", "{chosen.minimum}")
    }
  }
}

test "no panel is left behind as the coach goes from one control to another" {
  set_time_limit(300s)
  var rng = random.new(each(0..draws / 3))
  var chosen = Choices { season: u16(rng.below(65536)) }
  tab = open_tab("/?season={chosen.season -% 1}")
  tab.click("Another season")
  book = Book(chosen.season)
  for control in rng.sample(Control.all, Control.all.size) {
    use_control(tab, control, edit chosen, edit rng)
    check_page(tab, book, chosen)
  }
}
