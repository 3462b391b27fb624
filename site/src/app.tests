// The figures in the page tests are season 1's. They were worked out from its score sheets by a
// separate program, so a change to how seasons are invented means working them out again.
import test_tabs { css, open_tab }

with test_tabs

test "the situations share out the season's 704 minutes" {
  expect open_tab("/").texts(css(".situation")) == [
    "Even play 6 on 6 · 587:01",
    "Extra player 6 on 5 · 56:06",
    "Player down 5 on 6 · 60:01",
    "2 extra 6 on 4 · 0:24",
    "2 down 4 on 6 · 0:28",
  ]
}

test "the rates are those of the chosen situation" {
  tab = open_tab("/")
  expect tab.texts(css("#rates b")) == ["587:01", "20", "15", "+5"]
  expect tab.is_visible("194 goals in 986 possessions")
    and tab.is_visible("Give or take 3 for luck")
  expect tab.is_visible("256 exclusions earned") and tab.is_visible("266 exclusions given away")
  tab.click(css(".situation", showing: "Extra player"))
  expect tab.texts(css("#rates b")) == ["56:06", "45", "–", "–"]
  tab.click(css(".situation", showing: "Player down"))
  expect tab.texts(css("#rates b")) == ["60:01", "–", "37", "–"]
  expect tab.is_visible("We never had the ball")
  tab.back()
  expect tab.is_visible("117 goals in 258 possessions")
}

test "one match can be chosen, even if the situation never came up in it" {
  tab = open_tab("/?play=7.5")
  expect tab.is_visible("Too few possessions to judge by")
  tab.type("Match", "3")
  expect tab.is_visible("This never happened at 6 on 4")
  tab.click(css(".situation", showing: "Even play"))
  expect tab.texts(css("#rates b")) == ["26:29", "26", "11", "+15"]
  expect tab.count(css("#rates .badge")) == 0
  tab.type("Match", "0")
  expect tab.texts(css("#time b")) == ["587:01"]
}

test "another season has other figures, which a reload keeps" {
  tab = open_tab("/")
  tab.click("Another season")
  figures = tab.texts(css("#rates b"))
  expect figures[0] != "587:01"
  tab.reload()
  expect tab.texts(css("#rates b")) == figures
}

test "the page fits a phone, a tablet and a small laptop" {
  set_time_limit(120s)
  tab = open_tab("/?in=4.6&out=9")
  for width in [360, 768, 1024] {
    tab.resize(width, 800)
    expect not tab.overflows_horizontally(css("html"))
    expect not tab.overflows_horizontally(css("#lineups"))
  }
}

test "an address that was edited by hand does no harm" {
  tab = open_tab("/?play={each("-9223372036854775808.7", "9223372036854775807.-5")}&match=0&pair=3")
  expect tab.texts(css("#rates b")) == ["587:01", "20", "15", "+5"]
}

test "random clicks never break the page" {
  set_time_limit(180s)
  open_tab("/?match=2").run_random_steps(40)
}
