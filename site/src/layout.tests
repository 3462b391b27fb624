// Nothing has to be scrolled to sideways. These run in Chromium.
import test_tabs { BoundingBox, BrowserTab, css, open_blank_tab, open_tab }
import ./rules/squad { Player }

with test_tabs

const short_handed = "play=all&match=1&in=1.2.3.5.7.11&out=4.6.8.9.10.12.13"

fn is_within(inner: BoundingBox, outer: BoundingBox) -> Bool {
  outer.x <= inner.x
    and inner.x + inner.width <= outer.x + outer.width
    and outer.y <= inner.y
    and inner.y + inner.height <= outer.y + outer.height
}

test "the page fits with a lineup picked, and so does the whole label above the grid" {
  set_time_limit(120s)
  choices = each("in=1.4.6.7.8.9.10", "in=4.6&out=3.8.9", short_handed)
  tab = open_tab("/?{choices}")
  label = css("#pairs .badge")
  for width in [360, 390, 1024] {
    tab.resize(width, 800)
    expect not tab.overflows_horizontally(css("html"))
    expect not tab.overflows_horizontally(label)
    expect is_within(tab.bounding_box(label), tab.bounding_box(css("#pairs > header")))
  }

  if choices == short_handed {
    expect Player.all.all(player => tab.has_text(label, player.surname))
  }
}

test "on a phone, the tabs stay at the top after a tap on the best lineup" {
  set_time_limit(120s)
  tab = open_blank_tab()
  tab.add_touch_screen()
  tab.resize(390, 800)
  tab.visit("/")
  tab.tap(css("#lineups tbody tr:first-child button"))
  expect tab.count(css("#pairs .badge")) == 1 and not tab.overflows_horizontally(css("html"))
  tab.hover(css("#replay h2"))
  tabs = tab.bounding_box(css(".situations"))
  expect tabs.y == 0.0 and tabs.x >= 0.0 and tabs.x + tabs.width <= 390.0
}
