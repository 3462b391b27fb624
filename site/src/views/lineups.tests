// The figures are season 1's unless the address gives another. reckoning.tests says how to check
// one.
import test_tabs { css, open_tab }
import ../testing/reading { choose_tab }

with test_tabs

test "even lineups are ranked by net rate" {
  tab = open_tab("/")
  expect tab.is_visible("16 ranked, 115 unranked")
  expect tab.texts(css(".rank")).join(" ") == "1 2 3 4 5 6 7 8 9 9"
  expect tab.texts(css(".difference")).join(" ") == "+30 +25 +24 +23 +11 +8 +7 +6 +2 +2"
  expect tab.texts(css("#lineups .cap"))[..7].join(" ") == "1 4 6 7 8 9 10"
  first_row = [".time", ".scored", ".conceded"].map(cell => tab.texts(css(cell))[0])
  expect first_row == ["36:00", "33 20 in 61", "3 2 in 61"]
}

test "with an extra player, lineups are ranked by goals scored" {
  tab = open_tab("/?play=7.6")
  expect tab.texts(css("#lineups .cap"))[..7].join(" ") == "1 2 3 4 5 6 7"
  expect [".rank", ".scored"].map(cell => tab.texts(css(cell))[0]) == ["1", "50 11 in 22"]
}

test "a player down, nobody is ranked until the minimum is lowered, and then fewest goals wins" {
  tab = open_tab("/?play=6.7")
  expect tab.is_visible("0 ranked, 134 unranked")
  expect tab.is_visible("None of these lineups has enough possessions to be ranked.")
  tab.type("Fewest possessions", "8")
  expect tab.texts(css(".rank"))[..5] == ["1", "2", "3", "4", "Unranked"]
  expect tab.texts(css(".conceded"))[..4] == ["13 1 in 8", "38 3 in 8", "50 4 in 8", "60 6 in 10"]
}

test "sorting by a rate never lifts an unranked lineup" {
  tab = open_tab("/?play=7.6")
  tab.click("Scored")
  expect tab.texts(css(".rank"))[..3] == ["2", "1", "Unranked"]
  tab.click("Scored")
  expect tab.texts(css(".rank"))[..3] == ["1", "2", "Unranked"]
}

test "a mark hides lineups, keeps their ranks, and goes back to the first page" {
  tab = open_tab("/")
  tab.click("Next page")
  expect tab.texts(css(".rank"))[0] == "11"
  tab.click(css("#player-13"))
  expect tab.is_visible("4 ranked, 44 unranked")
  expect tab.texts(css(".rank"))[..5] == ["2", "4", "7", "14", "Unranked"]
}

test "a click on a lineup filters the page by it, and another undoes that" {
  tab = open_tab("/")
  best = "Bodnár, Halász, Medve, Fodor, Török, Lantos and Révész"
  tab.click(best)
  expect tab.texts(css("#rates b")) == ["36:00", "33", "3", "+30"]
  tab.click(best)
  expect tab.is_visible("Whoever was in the water")
}

test "on All play, lineups are in order of time, however they were sorted before" {
  set_time_limit(120s)
  tab = open_tab("/?match=1&min=5")
  tab.click("Scored")
  expect tab.count(css(".rank")) > 0 and tab.count(css(".difference")) > 0
  choose_tab(tab, "All play")
  expect tab.is_visible("Lineups in all play")
  expect tab.texts(css("#lineups th")) == ["Lineup", "Time", "Scored", "Conceded"]
  expect tab.count(css("#lineups :is(.rank, .difference, .alert)")) == 0
  times = tab.texts(css(".time"))
  expect times.size == 10 and times == times.sorted().reversed()
}

test "on All play, a click on a short-handed lineup selects just its play, and another undoes that" {
  set_time_limit(120s)
  tab = open_tab("/?play=all&in=1.2.4.5.6.7")
  six = "Bodnár, Szalai, Halász, Rigó, Medve and Fodor"
  expect tab.count(css("#lineups tbody tr")) > 1
  tab.click(six)
  expect tab.address().contains("in=1.2.4.5.6.7&out=3.8.9.10.11.12.13")
  expect tab.texts(css("#lineups tbody tr"))
    == ["1 Bodnár 2 Szalai 4 Halász 5 Rigó 6 Medve 7 Fodor 1:52 0 in 0 4 in 8"]
  expect tab.texts(css("#time b")) == ["1:52"] and tab.is_visible("4 goals in 8 possessions")
  tab.click(six)
  expect tab.is_visible("Whoever was in the water")
}

test "a click on any other lineup marks only its own players" {
  set_time_limit(120s)
  (play, caps) = each(("6.7", "1.2.4.5.6.7"), ("all", "1.4.6.7.8.9.10"))
  tab = open_tab("/?play={play}&in={caps}&out=13")
  tab.click(css("#lineups tbody button"))
  expect tab.address().contains("in={caps}&out=&")
}

test "the minimum is each way only where both ends are shown" {
  (play, ending) = each(("7.7", " each way"), ("all", " each way"), ("7.6", ""), ("6.7", ""))
  expect open_tab("/?play={play}").texts(css("#lineups header label"))
    == ["Judge by at least 15 possessions{ending}"]
}

test "the order is kept on going from lineups to units, and over a visit to All play" {
  set_time_limit(120s)
  tab = open_tab("/")
  first_row = [".rank", ".time", ".difference"]
  tab.click("Difference")
  expect tab.texts(css("#lineups .cap"))[..7].join(" ") == "1 2 3 5 9 10 11"
  expect first_row.map(cell => tab.texts(css(cell))[0]) == ["16", "18:59", "−16"]
  tab.click("Units of 3")
  expect tab.texts(css("#lineups .lineup small"))[..3] == ["Rigó", "Lantos", "Pintér"]
  expect first_row.map(cell => tab.texts(css(cell))[0]) == ["150", "12:32", "−16"]
  expect tab.texts(css(".conclusion"))[0] == "Could be luck"
  choose_tab(tab, "All play")
  tab.back()
  expect tab.texts(css(".rank"))[0] == "150"
}

test "on All play, a single lineup is counted in the singular" {
  tab = open_tab("/?play=all&in=1.4.6.7.8.9.10")
  expect tab.texts(css(".counts")) == ["1 lineup"]
  expect tab.texts(css("#lineups :is(.time, .scored, .conceded)"))
    == ["39:04", "31 in 76", "2 in 61"]
}

test "an empty table says that no lineup fits, and not that none has enough possessions" {
  (play, counts) = each(("7.7", "0 ranked, 0 unranked"), ("all", "0 lineups"))
  tab = open_tab("/?play={play}&in=1.13")
  expect tab.texts(css(".counts")) == [counts]
  expect tab.is_visible("No lineup fits what you've chosen.")
  expect not tab.has_text(css("#lineups"), "enough possessions")
}
