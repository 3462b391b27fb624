// Reads the page and chooses its tabs, for all the page tests. Nothing here says what the page
// ought to show.
import test_tabs { BrowserTab, css }
import ../rules/events { Outcome, Side }

// `label` is any part of the tab's, such as "All play" or "6 on 5".
pub fn choose_tab(tab: BrowserTab, label: Str) { tab.click(css(".situation", showing: label)) }

pub fn numbers_in(text: Str) -> List<Int> {
  text.replace(",", "").split(' ').list().filter_map(word => word.to_int())
}

pub fn warnings(tab: BrowserTab) -> List<Text> { tab.texts(css("#rates .badge")) }

// The lines under one side's rate, which start with its counts.
pub fn count_lines(tab: BrowserTab, side: Side) -> List<Text> {
  tab.texts(css("#goals-{side.name} dd"))[1..]
}

pub data Counts { goals: Int = 0, possessions: Int = 0, exclusions: Int = 0 }

// The numbers in those lines.
pub fn counts(tab: BrowserTab, side: Side) -> Counts {
  lines = count_lines(tab, side)
  if lines[0].ends_with("never had the ball") { return Counts {} }
  [goals, possessions, exclusions] =
    numbers_in(lines[..2].join(" ")) else panic("a side that had the ball has three counts")
  Counts { goals, possessions, exclusions }
}

// Shows one side's shots, and returns how many the heading has, or none if they can't be shown.
pub fn show_shots(tab: BrowserTab, side: Side) -> Int? {
  (button, verb) = if side == :us { ("Attack", "taken") } else { ("Defense", "faced") }
  if tab.is_visible(button) { tab.click(button) }
  heading = tab.texts(css("#shots h2"))[0]
  if not heading.ends_with(verb) { return none }
  [count] = numbers_in(heading) else panic("the heading has one number")
  count
}

// The goals, saves, misses and blocks that a chart draws.
pub fn drawn(tab: BrowserTab, chart: Str) -> List<Int> {
  Outcome.all.map(outcome => tab.count(css("#{chart} .mark.{outcome.name}")))
}

// The scorers or the goalkeepers, each as in "7 Fodor 3/4".
pub fn credits(tab: BrowserTab) -> List<Text> {
  tab.texts(css(".credits :is(.cap, small, b)")).chunks(3).map(credit => credit.join(" "))
}

pub fn zone_totals(tab: BrowserTab, chart: Str) -> (Int, Int) {
  zones = tab.texts(css("#{chart} .count"))
    .filter(text => text != "no shots")
    .map(text => numbers_in(text))
  (zones.sum(zone => zone[0]), zones.sum(zone => zone[1]))
}

pub fn style_percent(tab: BrowserTab, selector: Str, property: Str) -> F64? {
  style = try tab.attribute(css(selector), "style")
  (try style.cut_text("{property}: ").1).cut('%').0.to_float()
}

// Reads every page of a table that should have that many rows.
pub fn read_table(tab: BrowserTab, row_count: Int) -> List<Text> {
  var shown = List<Text>()
  for page in 0..row_count.ceil_div(10) {
    if page > 0 { tab.click("Next page") }
    shown.append(tab.texts(css("#lineups tbody tr")))
  }

  if row_count > 10 { tab.click("Page 1") }
  shown
}

// The time, each side's goals and possessions, and each side's shots, as the page has them.
pub fn read_totals(tab: BrowserTab) -> List<Int> {
  clock = numbers_in(tab.texts(css("#time b"))[0].replace(":", " "))
  var totals: List<Int> = [60 * clock[0] + clock[1]]
  for side in Side.all {
    own = counts(tab, side)
    totals.extend([own.goals, own.possessions, show_shots(tab, side) else 0])
  }

  totals
}
