// The figures are season 1's unless the address gives another. reckoning.tests says how to check
// one.
import test_tabs { css, open_tab }
import ../testing/reading { choose_tab }

with test_tabs

test "clicks put a player in, then out, then back to either" {
  tab = open_tab("/")
  tab.click("4 Halász Márton, in or out")
  expect tab.is_visible("With Halász") and tab.is_visible("52% of all 6 on 6")
  expect tab.texts(css("#rates b")) == ["303:08", "26", "15", "+12"]
  expect tab.texts(css("#rates .better")) == ["6 better than the team", "7 better than the team"]
  expect tab.has_text(css("#goals-them"), "Level with the team")

  tab.click("4 Halász Márton, in the water")
  expect tab.is_visible("Without Halász")
  expect tab.texts(css("#rates b")) == ["283:53", "12", "14", "−2"]
  expect tab.texts(css("#rates .worse")) == ["8 worse than the team", "7 worse than the team"]
  expect tab.texts(css("#goals-them .better")) == ["1 better than the team"]

  tab.click("4 Halász Márton, out of the water")
  expect tab.is_visible("Whoever was in the water") and tab.is_disabled("Clear")
}

test "marks combine, outlast a change of situation, and can be cleared and brought back" {
  tab = open_tab("/?play=7.6")
  tab.click(css("#player-4"))
  tab.double_click(css("#player-6"))
  choose_tab(tab, "Even play")
  expect tab.texts(css("#rates b")) == ["98:47", "18", "15", "+3"]
  tab.click("Clear")
  expect tab.texts(css("#time b")) == ["587:01"]
  tab.back()
  expect tab.is_visible("With Halász, without Medve")
}

test "each player has his share of the selected time" {
  expect open_tab("/?in=4").texts(css(".state")).join(" ")
    == "74% 69% 47% In 45% 67% 69% 33% 39% 62% 36% 34% 26%"
}

test "the two goalkeepers were never in together" {
  tab = open_tab("/?in=1.13")
  expect tab.is_visible("This never happened at 6 on 6")
  expect tab.texts(css("#rates b")) == ["0:00", "–", "–", "–"]
}

test "a player who's both in and out in the address is in" {
  tab = open_tab("/?in=4&out=4")
  expect tab.texts(css("#rates h2")) == ["With Halász"] and tab.texts(css("#time b")) == ["303:08"]
}
