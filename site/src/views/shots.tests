// The figures are season 1's unless the address gives another. reckoning.tests says how to check
// one.
import test_tabs { BrowserTab, css, open_tab }
import ../testing/reading { choose_tab, credits, drawn }

with test_tabs

// What's said about one shot, if any is being described.
fn described(tab: BrowserTab) -> List<Text> { tab.texts(css(".detail:has(.lineup)")) }

test "the charts follow the marks, the side and the situation" {
  tab = open_tab("/")
  expect tab.is_visible("535 shots taken") and drawn(tab, "pool") == [194, 199, 57, 85]
  tab.click(css("#player-4"))
  expect drawn(tab, "pool") == [135, 82, 31, 37]
  expect drawn(tab, "goal-mouth") == [135, 82, 31, 0]
  expect tab.texts(css("#shots .legend li")) == ["Goal 135", "Saved 82", "Missed 31", "Blocked 37"]
  tab.click("Defense")
  expect tab.is_visible("278 shots faced") and drawn(tab, "pool") == [74, 111, 46, 47]
  tab.click("Clear")
  choose_tab(tab, "Extra player")
  expect tab.is_visible("229 shots taken")
  choose_tab(tab, "Player down")
  expect tab.is_visible("220 shots faced") and drawn(tab, "pool") == [103, 74, 20, 23]
}

test "the goals are drawn last, so that no other shot covers one" {
  (chart, shots) = each(("pool", 535), ("goal-mouth", 450))
  tab = open_tab("/")
  expect tab.count(css("#{chart} .mark")) == shots
  expect tab.count(css("#{chart} .mark.goal")) == 194
  expect tab.count(css("#{chart} .mark.goal:nth-last-child(-n+194)")) == 194
}

test "a side that's out of substitutes attacks a player short, and those shots can be seen" {
  tab = open_tab("/?season=39&match=19&play=6.7")
  expect tab.is_visible("12 goals in 24 possessions") and drawn(tab, "pool")[0] == 12
  tab.click("Attack")
  expect tab.is_visible("2 goals in 5 possessions") and drawn(tab, "pool")[0] == 2
  tab.type("Match", "18")
  expect not tab.is_visible("Attack") and tab.has_text(css("#shots h2"), "faced")
}

test "a shot is drawn where it came from and where it went, and says who was in the water" {
  tab = open_tab("/?play=7.5&match=1")
  expect tab.attribute(css("#pool .mark"), "transform") == "translate(-133 571) scale(13)"
  expect tab.attribute(css("#goal-mouth .mark"), "transform") == "translate(123 -37) scale(3.7)"
  tab.hover(css("#goal-mouth .mark"))
  expect tab.attribute(css("#pool .highlight path"), "d") == "M-133 571 L123 0"
  expect tab.texts(css(".detail p"))
    == ["Goal · Lantos Vince, from 5.9 m", "Match 1, Balatoni Harcsák · Q4 5:29"]
  expect tab.texts(css(".detail .cap")).join(" ") == "1 2 8 9 10 11 12"
  tab.hover(css("h1"))
  expect tab.count(css(".highlight")) == 0
}

test "a picked shot stays until it's filtered out" {
  tab = open_tab("/?play=7.5&match=1")
  tab.click(css("#pool .mark"))
  tab.click(css("#player-9"))
  expect tab.count(css(".highlight")) == 2
  tab.click(css("#player-9"))
  expect tab.count(css(".highlight")) == 0
  expect tab.is_visible("0 shots taken") and tab.is_disabled("Next shot")
}

test "a shot that goes from under the pointer is no longer described" {
  tab = open_tab("/?play=7.5&match=1")
  tab.hover(css("#pool .mark"))
  tab.press_in("Zones", "enter")
  tab.hover(css("h1"))
  expect tab.is_visible("Scorers")
}

test "a picked shot doesn't turn into the one that another season has in the same second" {
  tab = open_tab("/?season=9&match=8")
  tab.click("Next shot")
  expect tab.has_text(css(".detail"), "Q1 7:49")
  tab.click("Another season")
  expect tab.is_visible("Scorers")
}

test "whatever changed under the pointer, only the picked shot is described once it has left" {
  set_time_limit(120s)
  tab = open_tab("/?season=9&match=8")
  if each(false, true) { tab.click("Next shot") }
  picked = described(tab)
  tab.hover(css("#{each("pool", "goal-mouth")} .mark:nth-of-type(3)"))
  expect described(tab) != picked

  // Each of these takes the shot away, and then brings it back.
  match each("zones", "side", "match", "season") {
    "zones" => for button in ["Zones", "Each shot"] { tab.press_in(button, "enter") }
    "side" => for button in ["Defense", "Attack"] { tab.press_in(button, "enter") }
    "match" => for round in ["9", "8"] { tab.type("Match", round) }
    else => {
      tab.press_in("Another season", "enter")
      expect described(tab) == []
      tab.back()
    }
  }

  tab.hover(css("h1"))
  expect described(tab) == picked
}

test "the buttons step through the shots, and wrap around" {
  tab = open_tab("/?play=7.5")
  tab.click("Previous shot")
  expect tab.has_text(css(".detail"), "Saved · Révész Botond")
  tab.click("Next shot")
  tab.click("Next shot")
  expect tab.has_text(css(".detail"), "Saved · Fodor Dénes")
  tab.click("Close this shot")
  expect tab.is_visible("Scorers")
}

test "zones count the selected shots" {
  tab = open_tab("/?in=4")
  tab.click("Zones")
  expect tab.texts(css("#pool .count"))
    == ["26 of 43", "32 of 51", "18 of 49", "18 of 46", "17 of 47", "24 of 49"]
  expect tab.texts(css("#pool .share")) == ["60%", "63%", "37%", "39%", "36%", "49%"]
  expect tab.texts(css("#goal-mouth .count"))
    == ["34 of 49", "11 of 28", "31 of 37", "21 of 35", "8 of 24", "30 of 44"]
  expect tab.attribute(css("#goal-mouth .zone:first-of-type rect"), "y") == "-90"
  expect tab.attribute(css("#pool .zone:first-of-type .ring"), "stroke-dasharray") == "60 100"
  tab.click("Each shot")
  expect tab.count(css("#pool .mark")) == 285
}

test "the zones are named on the charts, where no pointer is needed" {
  tab = open_tab("/?match=3")
  tab.press_in("Zones", "enter")
  expect tab.texts(css("#pool text.name")).join(" ")
    == "Left wing Center Right wing Left flat Point Right flat"
  expect tab.texts(css("#goal-mouth text.name")).join(" ")
    == "High left High middle High right Low left Low middle Low right"
}

test "the scorers and the goalkeepers are credited with the selected shots" {
  tab = open_tab("/?in=4")
  expect credits(tab) == [
    "6 Medve 19/29", "4 Halász 19/42", "2 Szalai 16/36", "10 Révész 15/31", "11 Gulyás 13/22",
    "7 Fodor 13/26", "3 Kertész 11/31", "9 Lantos 9/20", "12 Pintér 8/13", "8 Török 8/18",
    "5 Rigó 4/17",
  ]
  tab.click("Defense")
  expect credits(tab) == ["1 Bodnár 88/137", "13 Somogyi 23/48"]
}

test "everyone who shot in a match is listed, by most goals, then fewest shots, then lower cap" {
  tab = open_tab("/?play=all&match=1")
  expect credits(tab) == [
    "7 Fodor 3/4", "10 Révész 2/3", "4 Halász 2/4", "3 Kertész 2/5", "12 Pintér 1/1",
    "11 Gulyás 1/2", "9 Lantos 1/4", "8 Török 1/5", "5 Rigó 0/2", "2 Szalai 0/6",
  ]
  expect tab.is_visible("Scorers")
  tab.type("Match", "11")
  last_four = credits(tab)[credits(tab).size - 4..]
  expect last_four == ["4 Halász 1/2", "5 Rigó 1/2", "12 Pintér 1/2", "9 Lantos 1/4"]
}

test "all eleven field players shot in the season's even play" {
  tab = open_tab("/")
  expect credits(tab)[7..] == ["9 Lantos 13/57", "12 Pintér 12/29", "8 Török 11/40", "5 Rigó 10/52"]
}

test "the step buttons don't cover the sentence that says there are no shots" {
  set_time_limit(120s)
  tab = open_tab("/?match=3&play=7.5")
  tab.resize(1300, 900)
  expect not tab.bounding_box(css(".detail p")).overlaps(tab.bounding_box(css(".steps")))
}

test "whatever is said beside the charts leaves room for the step buttons, at any width" {
  set_time_limit(120s)
  tab = open_tab("/?match=3&play={each("7.7", "6.7", "7.5")}")
  for is_picked in [false, true] {
    if is_picked and tab.is_enabled("Next shot") { tab.click("Next shot") }
    for width in [360, 768, 1300] {
      tab.resize(width, 900)
      steps = tab.bounding_box(css(".steps"))
      expect not tab.bounding_boxes(css(".detail p")).any(line => line.overlaps(steps))
    }
  }
}
