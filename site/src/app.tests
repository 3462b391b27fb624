// The figures are season 1's unless the address gives another. reckoning.tests says how to check
// one.
import test_tabs { css, open_tab }
import ./testing/reading { choose_tab, count_lines, warnings }

with test_tabs

test "the situations share out the season's 704 minutes" {
  expect open_tab("/").texts(css(".situation")) == [
    "All play 704:00",
    "Even play 6 on 6 · 587:01",
    "Extra player 6 on 5 · 56:06",
    "Player down 5 on 6 · 60:01",
    "2 extra 6 on 4 · 0:24",
    "2 down 4 on 6 · 0:28",
  ]
}

test "the rates are those of the chosen situation" {
  tab = open_tab("/")
  expect tab.texts(css("#rates b")) == ["587:01", "20", "15", "+5"]
  expect tab.is_visible("194 goals in 986 possessions")
    and tab.is_visible("Give or take 3 for luck")
  expect tab.is_visible("144 goals in 986 possessions")
  expect tab.is_visible("256 exclusions earned") and tab.is_visible("266 exclusions given away")
  choose_tab(tab, "Extra player")
  expect tab.texts(css("#rates b")) == ["56:06", "44", "–", "–"]
  choose_tab(tab, "Player down")
  expect tab.texts(css("#rates b")) == ["60:01", "–", "37", "–"]
  expect tab.is_visible("We never had the ball")
  expect tab.is_visible("103 goals in 279 possessions")
  expect tab.is_visible("15 exclusions given away")
  tab.back()
  expect tab.is_visible("117 goals in 264 possessions") and tab.is_visible("13 exclusions earned")
}

test "an opponent's exclusion as another runs out is a second chance with the extra player" {
  tab = open_tab("/?match=17&play=7.6")
  expect tab.texts(css("#rates b")) == ["4:17", "33", "–", "–"]
  expect tab.is_visible("6 goals in 18 possessions") and tab.is_visible("2 exclusions earned")
  choose_tab(tab, "Even play")
  expect tab.texts(css("#time b")) == ["24:52"]
  expect count_lines(tab, :us) == ["4 goals in 44 possessions", "16 exclusions earned"]
}

test "Török's exclusion as his last one runs out is a second possession to defend" {
  tab = open_tab("/?season=2&match=6&play=6.7")
  expect tab.texts(css("#rates b")) == ["2:01", "–", "36", "–"]
  expect tab.is_visible("4 goals in 11 possessions") and tab.is_visible("2 exclusions given away")
}

test "one match can be chosen, even if the situation never came up in it" {
  tab = open_tab("/?play=7.5")
  expect tab.is_visible("Too few possessions to judge by")
  tab.type("Match", "3")
  expect tab.is_visible("This never happened at 6 on 4")
  choose_tab(tab, "Even play")
  expect tab.texts(css("#rates b")) == ["26:29", "26", "11", "+14"]
  expect warnings(tab) == []
  tab.type("Match", "0")
  expect tab.texts(css("#time b")) == ["587:01"]
}

test "the rates only come with a warning when there are fewer possessions than the minimum" {
  tab = open_tab("/?match=17&play=7.6&min=18")
  expect tab.is_visible("6 goals in 18 possessions") and warnings(tab) == []
  tab.type("Fewest possessions", "19")
  expect warnings(tab) == ["Too few possessions to judge by"]
}

test "rates from a handful of short-handed attacks come with a warning too" {
  tab = open_tab("/?season=39&play=6.7")
  expect tab.is_visible("2 goals in 5 possessions") and tab.texts(css("#difference b")) == ["+3"]
  expect warnings(tab) == ["Too few short-handed attacks to judge by"]
  tab.type("Fewest possessions", "5")
  expect warnings(tab) == []
}

test "another season has other figures, which a reload keeps" {
  set_time_limit(120s)
  tab = open_tab("/")
  tab.click("Another season")
  figures = tab.texts(css("#rates b"))
  expect figures[0] != "587:01"
  tab.reload()
  expect tab.texts(css("#rates b")) == figures
}

test "the season after the last is season 0" {
  set_time_limit(120s)
  tab = open_tab("/?season=65535")
  tab.click("Another season")
  expect tab.address().contains("season=0&")
  expect tab.is_visible("Tiszaparti Vidrák water polo · invented season 0")
}

test "nothing is left to the browser's own tooltips, which only a mouse can open" {
  tab = open_tab("/?match=3&in=4")
  tab.click(each("Next shot", "Zones"))
  expect tab.count(css("svg title")) == 0

  // The data table's headings have titles, which only repeat what they show.
  expect tab.count(css("body [title]")) == tab.count(css("thead [title]"))
}

test "an address that was edited by hand does no harm" {
  tab = open_tab("/?play={each("-9223372036854775808.7", "9223372036854775807.-5")}&match=0&pair=3")
  expect tab.texts(css("#rates b")) == ["587:01", "20", "15", "+5"]
}

test "random clicks never break the page" {
  set_time_limit(180s)
  tab = open_tab(each("/?match=2", "/?match=2&size=3&min=5", "/?match=2&play=all"))
  for _ in 0..40 {
    tab.run_random_steps(1)

    // After a reload onto a shorter page, Stet goes on restoring the scroll until it hears a wheel
    // or a key. A person scrolls with one of those, and a test's click doesn't.
    tab.press("shift")
  }
}
