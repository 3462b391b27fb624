// The figures are season 1's unless the address gives another. reckoning.tests says how to check
// one.
import test_tabs { BrowserTab, css, open_tab }
import ../testing/reading { choose_tab }

with test_tabs

const beyond_luck = "Both gaps are more than luck usually explains."
const maybe_luck = "Luck could explain at least one of those gaps."
const neither = "That shows neither a partnership nor a clash."
const not_judged = "These two have too few possessions together, or too few apart, to be judged."

fn expect_verdict(tab: BrowserTab, first: Str, second: Str, ending: Str, color: Str = "") {
  expect tab.texts(css(".verdict"))
    == ["With both, the team is {first} alone, and {second} alone. {ending}"]
  expect tab.attribute(css(".verdict"), "class") == "verdict {color}".trim()
}

test "a pair is shown together, each alone and both resting" {
  tab = open_tab("/")
  expect tab.texts(css(".way strong"))
    == ["Together", "Halász alone", "Medve alone", "Both resting"]
  expect tab.texts(css(".way b")) == ["+16", "+3", "−8", "+2"]
  expect tab.texts(css(".way .record")) == [
    "204:21 · scored 105 in 348, conceded 49 in 334",
    "98:47 · scored 30 in 164, conceded 25 in 165",
    "112:51 · scored 18 in 187, conceded 35 in 197",
    "171:02 · scored 41 in 287, conceded 35 in 290",
  ]

  expect_verdict(
    tab,
    "13 goals per 100 better than with Halász",
    "24 better than with Medve",
    beyond_luck,
    color: "better",
  )
}

test "with an extra player, a pair is compared by goals scored" {
  tab = open_tab("/?play=7.6")
  expect tab.texts(css(".way b")) == ["62", "38", "34", "36"]
  expect tab.has_text(css("#way-together .record"), "scored 52 in 84")
  expect tab.has_text(css("#way-first_alone .record"), "scored 19 in 50")
  expect tab.has_text(css("#way-second_alone .record"), "scored 15 in 44")
  expect tab.has_text(css("#way-neither .record"), "scored 31 in 86")
  expect_verdict(
    tab,
    "24 goals per 100 better than with Halász",
    "28 better than with Medve",
    beyond_luck,
    color: "better",
  )
}

test "a player down, conceding less together is better" {
  tab = open_tab("/?play=6.7&pair=1.10")
  expect tab.texts(css(".way b"))[..3] == ["28", "44", "48"]
  expect_verdict(
    tab,
    "16 goals per 100 better than with Bodnár",
    "20 better than with Révész",
    beyond_luck,
    color: "better",
  )
}

test "the four figures are drawn on one scale" {
  // Medve alone is 13 below the team, give or take 6.9, so the scale reaches 19.9 each way.
  tab = open_tab("/")
  expect tab.attribute(css("#way-together .ball"), "style") == "left: 78%;"
  expect tab.attribute(css("#way-second_alone .band"), "style") == "left: 0%; width: 35%;"
}

test "the same player can't be chosen twice, and the grid has the pair in the other order" {
  tab = open_tab("/")
  expect tab.count(css("[aria-label='First player'] [value=medve][disabled]")) == 1
  expect tab.count(css("[aria-label='Second player'] [value=halasz][disabled]")) == 1
  tab.click(css("#pair-6-4"))
  expect tab.value("First player") == "medve" and tab.value("Second player") == "halasz"
  expect tab.texts(css(".way b")) == ["+16", "−8", "+3", "+2"]
}

test "Medve stays in the pair as the arrow keys take the other list past him" {
  tab = open_tab("/?match=3&pair=5.6")
  _ = tab.bounding_box("First player")  // This moves the test to a real browser's lists.
  tab.press_in("First player", "down")
  tab.press("down")
  expect tab.value("Second player") == "medve"
}

test "the arrow keys try each partner in turn, in either list and either direction" {
  set_time_limit(120s)
  (moved, kept) = each(("First player", "Second player"), ("Second player", "First player"))
  key = each("down", "up")
  tab = open_tab("/?match=3")
  _ = tab.bounding_box(moved)  // This moves the test to a real browser's lists.
  stays = tab.value(kept)
  var partners = Player.all.filter(player => player.name != stays)
  if key == "up" { partners.reverse() }
  tab.type(moved, partners[0].name)
  for partner in partners[1..] {
    tab.press_in(moved, key)
    expect tab.value(moved) == partner.name and tab.value(kept) == stays
    expect tab.is_visible("{partner.surname} alone")
  }
}

test "a row filters the page without emptying the other rows, and a second click undoes that" {
  tab = open_tab("/")
  tab.click(css("#way-second_alone"))
  expect tab.is_visible("With Medve, without Halász") and tab.is_visible("100 shots taken")
  expect tab.texts(css(".way b")) == ["+16", "+3", "−8", "+2"]
  tab.click(css("#way-second_alone"))
  expect tab.is_visible("535 shots taken")
}

test "marks on other players narrow the comparison" {
  tab = open_tab("/?play=6.7&out=13")
  expect tab.texts(css("#pairs .badge")) == ["Without Somogyi"]
  expect tab.texts(css(".way b")) == ["40", "23", "22", "41"]
}

test "a pair that never played together isn't judged" {
  tab = open_tab("/?pair=1.6")
  tab.type("Second player", "somogyi")
  expect tab.texts(css(".way .reason")) == ["Never happened", "Never happened"]
  expect tab.has_text(css(".verdict"), "too few possessions together")
}

test "the grid has each pair's rate together, and a click compares that pair" {
  tab = open_tab("/")
  expect tab.texts(css("[id^=pair-6-]")).join(" ") == "+8 +3 +9 +16 −1 +11 +9 +5 +8 +8 +4 +6"
  expect tab.count(css("#pair-5-9.worse")) == 1 and tab.count(css("#pair-4-6.worse")) == 0
  tab.click(css("#pair-9-5"))
  expect tab.value("First player") == "lantos" and tab.value("Second player") == "rigo"
  expect tab.texts(css("#way-together b")) == tab.texts(css("#pair-9-5"))
}

test "a mark narrows the grid, except for that player's own pairs" {
  tab = open_tab("/?out=4")
  expect tab.texts(css("#pairs .badge")) == ["Without Halász"]
  expect tab.texts(css("[id^=pair-6-]")).join(" ") == "−8 −9 −1 +16 −8 −5 −9 −9 −10 +2 −9 −9"
}

test "the verdict tells a clash from gaps that luck could explain" {
  set_time_limit(120s)
  tab = open_tab("/?pair=5.9")
  expect_verdict(
    tab,
    "14 goals per 100 worse than with Rigó",
    "21 worse than with Lantos",
    beyond_luck,
    color: "worse",
  )
  tab.visit("/?pair=1.4")
  expect_verdict(
    tab,
    "14 goals per 100 better than with Bodnár",
    "1 better than with Halász",
    maybe_luck,
  )
  tab.visit("/?pair=4.1")
  expect_verdict(
    tab,
    "1 goal per 100 better than with Halász",
    "14 better than with Bodnár",
    maybe_luck,
  )

  // The gap to Somogyi alone is just as wide as its margin.
  tab.visit("/?pair=8.13")
  expect_verdict(
    tab,
    "13 goals per 100 worse than with Török",
    "15 worse than with Somogyi",
    maybe_luck,
  )
}

test "Medve and Szalai aren't called a partnership, since Medve does better alone" {
  set_time_limit(120s)
  tab = open_tab("/?play=7.6&pair=6.2")
  expect tab.texts(css(".way b")) == ["51", "56", "30", "52"]
  expect_verdict(
    tab,
    "5 goals per 100 worse than with Medve",
    "21 better than with Szalai",
    neither,
  )
  tab.visit("/?play=7.6&pair=2.6")
  expect_verdict(
    tab,
    "21 goals per 100 better than with Szalai",
    "5 worse than with Medve",
    neither,
  )
}

test "a gap of 0 reads as level, and the other gap has the unit" {
  set_time_limit(120s)
  tab = open_tab("/?pair=5.12")
  expect tab.texts(css(".way b"))[..3] == ["0", "0", "+6"]
  expect_verdict(tab, "level with Rigó", "6 goals per 100 worse than with Pintér", neither)
  tab.visit("/?pair=12.5")
  expect_verdict(tab, "6 goals per 100 worse than with Pintér", "level with Rigó", neither)
}

test "a pair isn't judged until each player has enough possessions alone" {
  set_time_limit(120s)
  tab = open_tab("/?play=7.6&pair=2.3&min=12")
  expect tab.has_text(css("#way-second_alone .record"), "scored 7 in 11")
  expect tab.texts(css(".verdict")) == [not_judged]
  tab.type("Fewest possessions", "11")
  expect tab.texts(css("#way-second_alone b")) == ["64"]
  expect_verdict(
    tab,
    "5 goals per 100 better than with Szalai",
    "21 worse than with Kertész",
    neither,
  )

  // Marking Lantos out leaves too little of Medve alone.
  tab.visit("/?pair=4.6&out=9")
  expect tab.has_text(css("#way-second_alone .record"), "scored 2 in 10, conceded 2 in 11")
  expect tab.texts(css(".verdict")) == [not_judged]
}

test "a pair is judged however seldom both were resting" {
  tab = open_tab("/?pair=7.10")
  expect tab.has_text(css("#way-neither .record"), "scored 1 in 4, conceded 3 in 3")
  expect_verdict(
    tab,
    "4 goals per 100 better than with Fodor",
    "13 better than with Révész",
    maybe_luck,
  )
}

test "a row with too few possessions has a dash, and keeps its time and counts" {
  set_time_limit(120s)
  tab = open_tab("/?pair=7.10")
  expect tab.texts(css(".way b")) == ["+11", "+7", "−2", "–"]
  expect tab.has_text(css("#way-neither .record"), " · scored 1 in 4, conceded 3 in 3")
  tab.visit("/?play=7.6&pair=2.3&min=12")
  expect tab.texts(css("#way-second_alone b")) == ["–"]
}

test "the grid's key only has the team's rate if there is one" {
  set_time_limit(120s)

  // The bar of colors comes between the two ends of the key.
  tab = open_tab("/?match=3&play=7.5")
  expect tab.texts(css("#pairs .key span"))[0] == "Worse than the team" + "Better"
  tab.visit("/")
  expect tab.texts(css("#pairs .key span"))[0] == "Worse than the team's +5" + "Better"
}

test "on All play, a pair has its time and counts, and isn't judged" {
  set_time_limit(120s)
  tab = open_tab("/")
  judgments = css("#pairs :is(.way b, .plot, .better, .worse)")
  expect tab.count(judgments) > 0
  choose_tab(tab, "All play")
  expect tab.count(judgments) == 0 and tab.count(css(".reason")) == 0
  expect tab.count(css(".cell[style*='--depth: 0%']")) == 156
  expect tab.texts(css(".verdict"))
    == ["All play mixes situations, so pairs aren't judged here. Pick a situation to compare them."]
  expect tab.has_text(css("#way-together .record"), "238:33 · scored ")
  expect tab.texts(css("#pair-4-6")) == ["238"] and tab.texts(css("#pair-1-13")) == ["·"]
  expect tab.attribute(css("#pair-4-6"), "aria-label") == "Halász and Medve: 238:33 together"
}

test "on All play, a pair can be picked, and a click on its row filters the page" {
  set_time_limit(120s)
  tab = open_tab("/?play=all&pair=1.13")
  expect tab.texts(css("#way-together .reason")) == ["Never happened"]
  tab.click(css("#pair-4-6"))
  tab.click(css("#way-together"))
  expect tab.texts(css("#rates h2")) == ["With Halász and Medve"]
  expect tab.texts(css("#time b")) == ["238:33"] and tab.is_visible("273 shots taken")
}

test "the note under the heading says what pairs are judged by" {
  (choices, note) = each(
    ("", "Goal difference per 100 possessions at 6 on 6. Higher is better."),
    ("play=7.6", "Goals scored per 100 possessions at 6 on 5. Higher is better."),
    ("play=6.7", "Goals conceded per 100 possessions at 5 on 6. Lower is better."),
    ("play=all", "Time, goals and possessions in all play."),
    (
      "play=all&in=4",
      "Time, goals and possessions in all play. Each pair is filtered by the other players that you've marked.",
    ),
  )
  expect open_tab("/?{choices}").texts(css("#pairs header .note")) == [note]
}

test "a cell is spoken with its figure, and its tip has the counts at the ends that are shown" {
  (play, spoken, tip, keepers) = each(
    ("7.7", "+16", "scored 105 in 348, conceded 49 in 334", "too few possessions"),
    ("6.7", "45", "conceded 34 in 75", "too few possessions"),
    ("all", "238:33 together", "scored 158 in 434, conceded 83 in 410", "0:00 together"),
  )
  tab = open_tab("/?play={play}")
  expect tab.attribute(css("#pair-4-6"), "aria-label") == "Halász and Medve: {spoken}"
  expect tab.attribute(css("#pair-4-6"), "data-tip") == "Halász and Medve: {tip}"
  expect tab.attribute(css("#pair-1-13"), "aria-label") == "Bodnár and Somogyi: {keepers}"
}

test "a dot in the grid is never together on All play, and too few possessions elsewhere" {
  tab = open_tab("/?play=all&match=1")
  expect tab.attribute(css("#pair-6-11"), "aria-label") == "Medve and Gulyás: 0:55 together"
  expect tab.texts(css("#pair-6-11")) == ["0"] and tab.texts(css("#pair-3-8")) == ["·"]
  expect tab.texts(css("#pairs .key span"))[1] == "A dot is never together"
  tab.visit("/")
  expect tab.texts(css("#pairs .key span"))[1] == "A dot is too few possessions"
}

test "on All play, no row has too few possessions, and the note doesn't mention bands" {
  tab = open_tab("/?pair=7.10")
  expect tab.texts(css("#way-neither .reason")) == ["Too few possessions"]
  expect tab.has_text(css(".comparison .note"), "band")
  tab.visit("/?play=all&pair=7.10")
  expect tab.texts(css("#way-neither small")) == ["6:31 · scored 1 in 4, conceded 12 in 25"]
  expect tab.texts(css(".comparison .note"))
    == ["An excluded player counts as resting. Click a row to filter the page by it."]
}
