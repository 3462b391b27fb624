// The figures are season 1's unless the address gives another. reckoning.tests says how to check
// one.
import test_tabs { BrowserTab, css, open_tab }
import ../testing/reading { choose_tab, count_lines, credits, warnings }

with test_tabs

fn chosen_tab(tab: BrowserTab) -> List<Text> { tab.texts(css("[aria-selected=true] .situation")) }
fn time(tab: BrowserTab) -> List<Text> { tab.texts(css("#time dd"))[..2] }
fn share(tab: BrowserTab, cap: Int) -> Text { tab.texts(css("#player-{cap} .state"))[0] }

test "the page opens on even play, and Back returns there from All play" {
  tab = open_tab(each("/?", "/?play=everything"))
  expect chosen_tab(tab) == ["Even play 6 on 6 · 587:01"] and time(tab)[0] == "587:01 minutes"
  choose_tab(tab, "All play")
  expect tab.address().contains("play=all")
  expect chosen_tab(tab) == ["All play 704:00"] and time(tab)[0] == "704:00 minutes"
  tab.back()
  expect chosen_tab(tab) == ["Even play 6 on 6 · 587:01"] and time(tab)[0] == "587:01 minutes"
}

test "each tab has the color of its kind of play" {
  tab = open_tab("/")
  expect ["all", "even", "extra", "down"].map(
    kind => tab.texts(css(".play-{kind} strong")).join(", ")
  ) == ["All play", "Even play", "Extra player, 2 extra", "Player down, 2 down"]
}

test "All play has the whole season, at both ends" {
  tab = open_tab("/?play=all")
  expect time(tab) == ["704:00 minutes", "100% of all play"]
  expect count_lines(tab, :us) == ["313 goals in 1,257 possessions", "269 exclusions earned"]
  expect count_lines(tab, :them) == ["250 goals in 1,273 possessions", "281 exclusions given away"]
  expect warnings(tab) == []
  expect tab.is_visible("768 shots taken")
  expect tab.texts(css("#shots .legend li"))
    == ["Goal 313", "Saved 266", "Missed 77", "Blocked 112"]
  tab.click("Defense")
  expect tab.is_visible("758 shots faced")
}

test "All play has the whole of a match" {
  tab = open_tab("/?play=all&match=1")
  expect chosen_tab(tab) == ["All play 32:00"] and time(tab)[0] == "32:00 minutes"
  expect count_lines(tab, :us)[0] == "13 goals in 65 possessions"
  expect count_lines(tab, :them)[0] == "9 goals in 55 possessions"
  expect tab.is_visible("36 shots taken") and credits(tab)[0] == "7 Fodor 3/4"
  expect [1, 9, 12, 13].map(cap => share(tab, cap)) == ["100%", "69%", "26%", "0%"]
  expect tab.count(css("#rota .stretch")) == 120 and tab.count(css("#rota .selected")) == 120
}

test "marks stay on going to All play, where they aren't compared with the team" {
  tab = open_tab("/?in=4.6")
  expect time(tab)[0] == "204:21 minutes"
  expect tab.has_text(css("#rates"), "than the team")
  choose_tab(tab, "All play")
  expect share(tab, 4) == "In" and share(tab, 6) == "In"
  expect time(tab) == ["238:33 minutes", "34% of all play"]
  expect tab.is_visible("273 shots taken") and credits(tab)[0] == "6 Medve 25/39"
  expect not tab.has_text(css("#rates"), "than the team")
  expect tab.is_visible("Pick a situation to compare with the team")
}

test "a player who's marked out narrows All play" {
  tab = open_tab("/?play=all&match=1&out=9")
  expect time(tab) == ["9:53 minutes", "31% of all play"] and share(tab, 2) == "98%"
  expect tab.is_visible("11 shots taken")
  tab.click("Defense")
  expect tab.is_visible("9 shots faced")
}

test "All play says when nothing fits the marks" {
  tab = open_tab("/?play=all&match=1&in=13")
  expect time(tab)[0] == "0:00 minutes" and tab.is_visible("0 shots taken")
  expect warnings(tab) == ["This never happened"]
}

test "All play has the goals that we scored a player short" {
  tab = open_tab("/?season=39&match=19&play=all")
  expect time(tab)[0] == "32:00 minutes"
  expect count_lines(tab, :us)[0] == "11 goals in 49 possessions"
  expect count_lines(tab, :them)[0] == "18 goals in 63 possessions"
  expect tab.is_visible("32 shots taken") and tab.count(css("#pool .mark.goal")) == 11
}
