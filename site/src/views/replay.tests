// The figures are season 1's unless the address gives another. reckoning.tests says how to check
// one.
import test_tabs { BrowserTab, css, open_tab, wait }

with test_tabs

fn board(tab: BrowserTab) -> Text { tab.texts(css(".board > *")).join(" | ") }
fn caps(tab: BrowserTab, id: Str) -> Text { tab.texts(css("#{id} .cap")).join(" ") }

test "Medve is out of the water from his exclusion until the ball is won" {
  tab = open_tab("/")
  tab.type("Moment of the match", "44")
  expect board(tab) == "0–0 | Q1 7:16 | 5 on 6, their ball"
  expect caps(tab, "in-water") == "1 2 3 4 5 7" and caps(tab, "excluded") == "6"
  tab.type("Moment of the match", "53")
  expect board(tab) == "0–0 | Q1 7:07 | 6 on 6, our ball"
  expect caps(tab, "in-water") == "1 2 3 4 5 6 7" and tab.is_visible("None of ours")
}

test "Török stays out of the water when he's excluded again as his time runs out" {
  tab = open_tab("/?season=2&match=6&play=6.7")
  for (second, clock) in [(1054, "Q3 6:26"), (1055, "Q3 6:25"), (1056, "Q3 6:24")] {
    tab.type("Moment of the match", "{second}")
    expect board(tab).ends_with("{clock} | 5 on 6, their ball")
    expect caps(tab, "in-water") == "1 2 5 6 9 10"
    expect caps(tab, "excluded") == "3 8"  // Kertész fouled out in the first quarter.
  }
}

test "the chart has the match's goals and exclusions, and brings out the selected play" {
  tab = open_tab("/")
  expect [".us", ".them", ".exclusion", ".stretch", ".selected"].map(
    each => tab.count(css("#rota {each}"))
  ) == [13, 9, 12, 120, 87]
  expect tab.count(css(".exclusion[x='44'][y='74'][width='9']")) == 1

  // Medve's lane is at 72, and is empty while the other six defend.
  expect tab.count(css(".play-down rect[x='44'][width='9']")) == 6
  expect tab.count(css(".stretch rect[x='0'][y='72']")) == 1
  expect tab.count(css(".stretch rect[x='44'][y='72']")) == 0
  tab.click(css("#player-4"))
  expect tab.count(css("#rota .selected")) == 40
}

test "playing can be paused, stops at the end, and then starts over" {
  tab = open_tab("/")
  tab.type("Moment of the match", "1910")
  tab.click("Play")
  wait(2s)
  expect board(tab).starts_with("13–9 | Q4 0:01") and caps(tab, "excluded") == "3 7"
  tab.click("Play")
  wait(520ms)
  tab.click("Pause")
  wait(1s)
  expect board(tab).starts_with("0–0 | Q1 7:50")
}

test "a shot leads to its moment" {
  tab = open_tab("/?play=7.5")
  tab.click("Previous shot")
  tab.click(css(".detail .link"))
  expect tab.value("Match to replay") == "19"
  expect board(tab).ends_with("Q3 2:24 | 6 on 4, our ball")
  expect caps(tab, "in-water") == "2 3 4 10 11 12 13"
  tab.type("Match", "3")
  expect tab.is_visible("Second by second against Mátrai Pisztrángok")
}

test "a click in the middle of the chart goes to about half time" {
  tab = open_tab("/")
  _ = tab.bounding_box(css("#rota"))  // This moves the test to a browser that has a layout.
  tab.click(css("#rota"))
  expect tab.value("Moment of the match").to_int() is some(955..=965)
}
