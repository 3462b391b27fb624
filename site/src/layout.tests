// Nothing is cut off, or has to be scrolled to sideways. These run in Chromium.
import random
import test_tabs { BoundingBox, BrowserTab, css, open_blank_tab, open_tab }
import ./choices { Choices }
import ./reckoning { Book }
import ./rules/sheet { Situation }
import ./rules/squad { Player }
import ./testing/reading { choose_tab }

with test_tabs

// The narrowest width of each layout, where it has the least room, and some common screens.
const widths = [360, 390, 601, 701, 768, 769, 800, 820, 1000, 1024, 1100, 1201, 1250, 1280]

const short_handed = "play=all&match=1&in=1.2.3.5.7.11&out=4.6.8.9.10.12.13"

// What must never scroll sideways. The table has a box of its own, so its panel alone won't do.
const boxes = [
  "html", ".panel", ".badge", ".situations", ".situations [role=tab]", ".detail", ".credits",
  ".credits li", "#lineups :has(> table)", "#lineups .lineup > span",
]

fn fits(tab: BrowserTab) -> Bool { not tab.overflows_horizontally(css(boxes.join(", "))) }

// Expects the page to fit at every width, and runs the checks in `also` at each.
fn check_fit(tab: BrowserTab, also: fn(Int) = no_more_checks) {
  too_narrow = widths.filter(width => {
    tab.resize(width, 800)
    also(width)
    not fits(tab)
  })

  expect too_narrow == []
}

fn no_more_checks(_width: Int) {}

fn is_within(inner: BoundingBox, outer: BoundingBox) -> Bool {
  outer.x <= inner.x
    and inner.x + inner.width <= outer.x + outer.width
    and outer.y <= inner.y
    and inner.y + inner.height <= outer.y + outer.height
}

test "the page fits with a lineup picked, and so does the whole label above the grid" {
  set_time_limit(120s)
  choices = each("in=1.4.6.7.8.9.10", "in=4.6&out=9", "in=4.6&out=3.8.9", short_handed)
  tab = open_tab("/?{choices}")
  label = css("#pairs .badge")
  check_fit(tab, also: _ => {
    expect is_within(tab.bounding_box(label), tab.bounding_box(css("#pairs > header")))
  })

  if choices == short_handed {
    expect Player.all.all(player => tab.has_text(label, player.surname))
  }
}

test "on a phone, the tabs stay at the top after a tap on the best lineup" {
  set_time_limit(120s)
  tab = open_blank_tab()
  tab.add_touch_screen()
  tab.resize(390, 800)
  tab.visit("/")
  tab.tap(css("#lineups tbody tr:first-child button"))
  expect tab.count(css("#pairs .badge")) == 1 and fits(tab)
  tab.hover(css("#replay h2"))
  tabs = tab.bounding_box(css(".situations"))
  expect tabs.y == 0.0 and tabs.x >= 0.0 and tabs.x + tabs.width <= 390.0
}

test "the whole first row of lineups can be read at every width" {
  set_time_limit(120s)
  tab = open_tab("/")
  row = "#lineups tbody tr:first-child"
  best =
    "1 Bodnár 4 Halász 6 Medve 7 Fodor 8 Török 9 Lantos 10 Révész 1 36:00 33 20 in 61 3 2 in 61 +30"
  check_fit(tab, also: _ => {
    frame = tab.bounding_box(css("#lineups :has(> table)"))
    expect tab.texts(css(row)) == [best]
    expect tab.bounding_boxes(css("{row} :is(small, b, .time)")).all(part => is_within(part, frame))
  })
}

test "all six tabs can be read, on two lines of a phone and one of a tablet or a laptop" {
  set_time_limit(120s)
  tab = open_tab("/?play=all")
  check_fit(tab, also: width => {
    tops = tab.bounding_boxes(css(".situations [role=tab]")).map(box => "{box.y.round()}")
    lines = Set.of(tops).size
    expect tops.size == 6 and lines <= 2
    if width == 360 { expect lines == 2 }
    if width is 768 | 1024 | 1280 { expect lines == 1 }
  })
}

test "all eleven scorers can be read, and a picked shot in their place doesn't move the page" {
  set_time_limit(180s)
  tab = open_tab(each("/?", "/?play=all"))
  check_fit(tab, also: _ => {
    (frame, scorers) = (tab.bounding_box(css(".detail")), tab.bounding_boxes(css(".credits li")))
    expect scorers.size == 11 and scorers.all(scorer => is_within(scorer, frame))
    tab.click("Next shot")
    expect tab.bounding_box(css(".detail")).height == frame.height
    tab.click("Close this shot")
  })
}

// Marks that are drawn at random would seldom select any play, so these fit a lineup that played.
test "with any number of marks, on any tab, everything fits at every width" {
  set_time_limit(180s)
  count = each(0..=13)
  var rng = random.new(count)
  situation: Situation? = match count % 4 {
    0 => Situation { ours: 7, theirs: 7 }
    1 => none
    2 => Situation { ours: 7, theirs: 6 }
    else => Situation { ours: 6, theirs: 7 }
  }

  var chosen = Choices { season: u16(rng.below(65536)), round: 1 + rng.below(22), situation }
  play = Book(chosen.season).in_situation(chosen)
  lineup = play[rng.below(play.size)].water.lineup
  for player in rng.sample(Player.all, count) {
    chosen.marks[player] = if lineup.has(player) { :present } else { :absent }
  }

  check_fit(open_tab("/{chosen.address()}"))
}

test "everything fits with the longest warning, and with all thirteen marked alike" {
  set_time_limit(180s)
  all = "1.2.3.4.5.6.7.8.9.10.11.12.13"
  check_fit(open_tab("/?{each("season=39&play=6.7&in=4", "in={all}", "play=all&out={all}")}"))
}

// A column is as wide as its widest row, and its heading grows when the table is sorted by it.
test "with rows of any size, in any order, the table fits at every width" {
  set_time_limit(180s)
  size = each("all", "2", "3", "4", "5", "6")
  tab = open_tab("/?size={size}")
  tab.type("Rows per page", "25")
  check_fit(tab)
  tab.click("Difference")
  check_fit(tab)
  choose_tab(tab, "All play")
  check_fit(tab)
}

test "units fit at every width with a low minimum, with marks and on All play" {
  set_time_limit(180s)
  choices = each("size=3", "size=6&min=5", "size=6&min=5&in=2.4.6.7", "size=6&play=all")
  check_fit(open_tab("/?{choices}"))
}

// In a card, a figure's label is drawn in the padding before it.
test "where rows are cards, a unit's figures leave as much room for their labels as a lineup's" {
  set_time_limit(120s)
  tab = open_tab("/?match=1")
  for width in widths.filter(each => each <= 768) {
    tab.resize(width, 800)
    starts = ["Whole lineups", "Units of 3"].map(size => {
      tab.click(size)
      tab.bounding_boxes(css("#lineups tbody tr:first-child :is(.time, .difference)"))
        .map(figure => figure.x)
    })

    expect starts[1] == starts[0]
  }
}

test "everything fits with a shot picked, and with seven players out in the replay" {
  set_time_limit(180s)
  tab = open_tab("/?season=16369&match=1&play=all")
  tab.click("Next shot")
  tab.type("Moment of the match", "1919")
  expect tab.count(css("#excluded .cap")) == 7
  check_fit(tab)
}
