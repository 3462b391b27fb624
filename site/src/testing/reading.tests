// Reads the page, for all the page tests. Nothing here says what the page ought to show.
import test_tabs { BrowserTab, css }

pub fn numbers_in(text: Str) -> List<Int> {
  text.replace(",", "").split(' ').list().filter_map(word => word.to_int())
}

pub fn zone_totals(tab: BrowserTab, chart: Str) -> (Int, Int) {
  zones = tab.texts(css("#{chart} .count"))
    .filter(text => text != "no shots")
    .map(text => numbers_in(text))
  (zones.sum(zone => zone[0]), zones.sum(zone => zone[1]))
}

pub fn style_percent(tab: BrowserTab, selector: Str, property: Str) -> F64? {
  style = try tab.attribute(css(selector), "style")
  (try style.cut_text("{property}: ").1).cut('%').0.to_float()
}

// Reads every page of a table that should have that many rows.
pub fn read_table(tab: BrowserTab, row_count: Int) -> List<Text> {
  var shown = List<Text>()
  for page in 0..row_count.ceil_div(10) {
    if page > 0 { tab.click("Next page") }
    shown.append(tab.texts(css("#lineups tbody tr")))
  }

  if row_count > 10 { tab.click("Page 1") }
  shown
}

// The time, each side's goals and possessions, and each side's shots, as the page has them.
pub fn read_totals(tab: BrowserTab) -> List<Int> {
  clock = numbers_in(tab.texts(css("#time b"))[0].replace(":", " "))
  var totals: List<Int> = [60 * clock[0] + clock[1]]
  for (side, button, verb) in [("us", "Attack", "taken"), ("them", "Defense", "faced")] {
    counts = numbers_in(tab.texts(css("#goals-{side} dd"))[1])
    if counts.is_empty() { totals.extend([0, 0]) } else { totals.extend(counts) }
    if tab.is_visible(button) { tab.click(button) }
    heading = tab.texts(css("#shots h2"))[0]
    totals.push(if heading.ends_with(verb) { numbers_in(heading)[0] } else { 0 })
  }

  totals
}
