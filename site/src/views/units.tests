// The figures are season 1's unless the address gives another. reckoning.tests says how to check
// one.
import test_tabs { BrowserTab, css, open_tab }
import ../testing/reading { choose_tab }

with test_tabs

fn rows(tab: BrowserTab) -> List<Text> { tab.texts(css("#lineups tbody tr")) }
fn ranks(tab: BrowserTab) -> Text { tab.texts(css(".rank")).join(" ") }

test "a player down, units of three are ranked, and a tie goes to the one with more time" {
  tab = open_tab("/?play=6.7&size=3")
  expect tab.is_visible("Units of 3 at 5 on 6") and tab.is_visible("78 ranked, 77 unranked")
  expect rows(tab)[0] == "5 Rigó +7 ±22 8 Török +26 ±23 10 Révész – 1 3:41 18 3 in 17 –"
  expect tab.texts(css(".rank"))[3..6] == ["4", "4", "6"]
  expect tab.texts(css(".time"))[3..5] == ["6:07", "5:30"]
  expect tab.texts(css("#lineups .lineup small"))[9..15].join(" ")
    == "Halász Lantos Révész Halász Révész Gulyás"
}

test "marking field players in hides units, which keep their ranks" {
  set_time_limit(120s)
  tab = open_tab("/?size=3")
  expect tab.is_visible("150 ranked, 11 unranked")
  tab.visit("/?size=3&in=4.6")
  expect ranks(tab) == "3 6 8 17 19 19 34 38 69"
  expect rows(tab)[0]
    == "4 Halász +37 ±12 6 Medve +33 ±16 8 Török +20 ±12 3 72:42 34 42 in 123 6 7 in 121 +28 Partnership"
  expect rows(tab)[2].starts_with("4 Halász +31 ±11 6 Medve +18 ±17 9 Lantos +12 ±12 8 ")
  expect rows(tab)[8].starts_with("4 Halász +13 ±11 5 Rigó −25 ±12 6 Medve −12 ±23 69 ")
  verdicts = tab.texts(css(".conclusion"))
  expect verdicts[2] == "Could be luck" and verdicts[8] == "Neither"
}

test "a click on a unit marks its players in, another unmarks them, and Lantos stays out" {
  tab = open_tab("/?size=3&out=9")
  row = "4 Halász – 6 Medve +50 ±31 8 Török +26 ±25 2 12:25 38 8 in 21 5 1 in 20 +33 –"
  expect rows(tab)[1] == row
  tab.click("Halász, Medve and Török")
  expect tab.texts(css("#rates h2")) == ["With Halász, Medve and Török, without Lantos"]
  expect tab.texts(css("#time b")) == ["12:25"]
  expect tab.is_visible("8 goals in 21 possessions") and tab.is_visible("1 goal in 20 possessions")
  expect rows(tab) == [row]
  expect tab.attribute("Halász, Medve and Török", "aria-pressed") == "true"
  tab.click("Halász, Medve and Török")
  expect tab.texts(css("#rates h2")) == ["Without Lantos"]
  expect tab.attribute("Halász, Medve and Török", "aria-pressed") == "false"
}

test "a goalkeeper who's marked in narrows the play" {
  tab = open_tab("/?size=3&in=4.6.13")
  expect tab.is_visible("6 ranked, 3 unranked")
  expect tab.texts(css("#lineups .lineup small"))[..3] == ["Halász", "Medve", "Révész"]
  expect [".rank", ".time", ".difference"].map(cell => tab.texts(css(cell))[0])
    == ["2", "11:31", "+24"]
  expect rows(tab).has("4 Halász – 6 Medve – 8 Török – Unranked 5:38 – 3 in 9 – 0 in 11 – –")
}

test "a unit of six has its play with both goalkeepers" {
  set_time_limit(120s)
  tab = open_tab("/?play=7.6")
  expect tab.texts(css(".counts"))[0].starts_with("2 ranked")
  tab.click("Units of 6")
  expect tab.is_visible("6 ranked, 57 unranked")
  expect tab.texts(css("#lineups .cap"))[..6].join(" ") == "4 6 7 8 9 10"
  expect [".rank", ".time", ".scored"].map(cell => tab.texts(css(cell))[0])
    == ["1", "3:11", "73 11 in 15"]
  for (marks, scored) in [
    ("in=1.4.6.7.8.9.10", "11 in 14"), ("in=4.6.7.8.9.10.13", "0 in 1"),
    ("in=4.6.7.8.9.10&min=16", "11 in 15"),
  ] {
    tab.visit("/?play=7.6&size=6&{marks}")
    expect ranks(tab) == "Unranked" and tab.texts(css(".scored")) == ["– {scored}"]
  }

  expect tab.is_visible("None of these units has enough possessions to be ranked.")
}

test "a gap needs the minimum on both sides, and a verdict needs every gap" {
  tab = open_tab("/?play=7.6&size=2&in=2.3&min=12")
  expect ranks(tab) == "27" and tab.texts(css(".scored"))[0].starts_with("43 ")
  expect tab.texts(css(".gap")) == ["–", "+5 ±14"] and tab.texts(css(".conclusion")) == ["–"]
  tab.type("Fewest possessions", "11")
  expect tab.texts(css(".gap")) == ["−21 ±27", "+5 ±14"]
  expect tab.texts(css(".conclusion")) == ["Neither"]
  expect tab.attribute("Szalai and Kertész", "aria-description") == "−21 ±27, +5 ±14"
}

test "a size that makes no sense means whole lineups, and Back returns to them" {
  set_time_limit(120s)
  tab = open_tab("/?size={each("1", "7", "x")}")
  expect tab.is_visible("Lineups at 6 on 6") and tab.is_visible("16 ranked, 115 unranked")
  tab.click("Units of 4")
  expect tab.is_visible("Units of 4 at 6 on 6") and tab.is_visible("191 ranked, 101 unranked")
  expect tab.address().contains("size=4")
  tab.back()
  expect tab.is_visible("Lineups at 6 on 6") and tab.is_visible("16 ranked, 115 unranked")
}

const only_clear = "Only partnerships and clashes"

test "the switch leaves the partnerships and clashes, with their ranks" {
  tab = open_tab("/?size=2")
  expect tab.is_visible("54 ranked, 1 unranked") and not tab.is_checked(only_clear)
  tab.click(only_clear)
  expect tab.address().contains("clear=1")
  expect tab.is_visible("5 ranked, 0 unranked") and ranks(tab) == "1 3 3 50 54"
  expect tab.texts(css("#lineups .lineup small")).join(" ")
    == "Halász Török Halász Medve Kertész Pintér Szalai Lantos Rigó Lantos"
  expect tab.texts(css(".conclusion.better")) == ["Partnership", "Partnership", "Partnership"]
  expect tab.texts(css(".conclusion.worse")) == ["Clash", "Clash"]
  expect tab.texts(css(".gap"))[2..4] == ["+24 ±9", "+13 ±10"]
  tab.back()
  expect tab.is_visible("54 ranked, 1 unranked") and not tab.is_checked(only_clear)
}

test "a click on a unit of two makes it the pair, whose verdict agrees" {
  tab = open_tab("/?size=2&clear=1")
  tab.click("Kertész and Pintér")
  expect tab.texts(css("#rates h2")) == ["With Kertész and Pintér"]
  expect tab.has_text(
    css(".verdict.better"),
    "14 goals per 100 better than with Kertész alone, and 17 better than with Pintér alone",
  )
  expect tab.texts(css(".gap b")) == ["+17", "+14"]
}

test "an empty table says whether it was the switch that emptied it" {
  tab = open_tab("/?play=6.7&size=3&clear=1")
  expect tab.is_visible("No unit is beyond luck here.") and tab.is_visible("0 ranked, 0 unranked")
  tab.click("Units of 6")
  expect tab.is_visible("No unit fits what you've chosen.") and tab.is_checked(only_clear)
  tab.click(only_clear)
  expect tab.is_visible("No unit fits what you've chosen.")
}

test "whole lineups have no switch or note, and ignore the switch in the address" {
  tab = open_tab("/?clear=1")
  expect tab.is_visible("16 ranked, 115 unranked")
  expect not tab.is_visible(only_clear) and tab.count(css(".gaps")) == 0
  tab.click("Units of 4")
  expect tab.has_text(css(".gaps"), "teammates") and tab.has_text(css(".gaps"), "by luck")
  tab.click(only_clear)
  expect tab.is_visible("191 ranked, 101 unranked")
  tab.click("Whole lineups")
  expect tab.is_visible("16 ranked, 115 unranked")
}

test "on All play, units have no rank, gap or verdict, and the switch waits for a situation" {
  set_time_limit(120s)
  tab = open_tab("/?size=2&clear=1&play=all")
  judgments = css("#lineups :is(.rank, .difference, .gap, .gaps, .conclusion, [aria-description])")
  expect tab.is_visible("Units of 2 in all play") and tab.is_visible("55 units")
  expect tab.count(judgments) == 0 and not tab.is_visible(only_clear)
  choose_tab(tab, "Even play")
  expect tab.count(judgments) > 0 and tab.is_checked(only_clear)
  expect tab.is_visible("5 ranked, 0 unranked")
}

test "on All play, a click on a unit selects the play that its row adds up" {
  set_time_limit(120s)
  tab = open_tab("/?size=2&play=all&in=4&pair=1.2")
  tab.click("Halász and Medve")
  expect tab.texts(css(".time")) == ["238:33"] and tab.texts(css("#time b")) == ["238:33"]
  expect tab.address().contains("in=4.6&out=&pair=4.6")
}
