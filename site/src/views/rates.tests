// The figures are season 1's unless the address gives another. reckoning.tests says how to check
// one.
import test_tabs { BrowserTab, css, open_tab }
import ../testing/reading { warnings }

with test_tabs

test "on All play, the goal difference is the goals scored less the goals conceded" {
  (choices, difference) = each(
    ("match=11", "−1 goal"),
    ("match=8", "0 goals"),
    ("match=17", "+1 goal"),
    ("match=all", "+63 goals"),
    ("in=4.6", "+75 goals"),
    ("match=1&in=1.2.3.5.7.11&out=4.6.8.9.10.12.13", "0 goals"),  // We never had the ball.
    ("match=1&in=13", "–"),                                       // No play fits.
  )
  expect open_tab("/?play=all&{choices}").texts(css("#difference dd")) == [difference]
}

test "All play keeps its two rates per 100, and even play its net rate" {
  tab = open_tab("/?play=all&match=11")
  expect tab.texts(css("#rates b"))[1..3] == ["35", "31"]
  tab.visit("/?match=11")
  expect tab.texts(css("#difference dd")) == ["+9 per 100 each way", "Give or take 18 for luck"]
  tab.visit("/?play=all&in=4.6")
  expect tab.has_text(css("#goals-us"), "158 goals in")
  expect tab.has_text(css("#goals-them"), "83 goals in")
}

// What's said against the team under the goals scored, the goals conceded and the difference.
fn compared(tab: BrowserTab) -> List<Text> {
  ["goals-us", "goals-them", "difference"].map(figure => {
    tab.texts(css("#{figure} dd", showing: "the team")).join(" ").replace(" than the team", "")
  })
}

test "one possession isn't compared with the team's play" {
  tab = open_tab("/?in=6.7.9.10.11.12.13")
  expect warnings(tab) == ["Too few possessions to judge by"]
  expect tab.is_visible("0 goals in 1 possession") and compared(tab) == ["", "", ""]
}

test "in even play, too few possessions at either end stop every comparison" {
  tab = open_tab("/?in=1.3.5.7.9.10.11")
  expect tab.is_visible("3 goals in 17 possessions") and tab.is_visible("1 goal in 15 possessions")
  expect warnings(tab) == [] and compared(tab) == ["2 worse", "8 better", "6 better"]
  tab.visit("/?in=1.3.5.7.9.10.11&min=16")
  expect warnings(tab) == ["Too few possessions to judge by"] and compared(tab) == ["", "", ""]
  expect tab.texts(css("#rates b"))[1..] == ["18", "7", "+11"]
}

test "with too few short-handed attacks, only the goals conceded are compared" {
  tab = open_tab("/?season=39&play=6.7&in=4")
  expect warnings(tab) == ["Too few short-handed attacks to judge by"]
  expect compared(tab) == ["", "4 worse", ""]
  tab.visit("/?season=39&play=6.7&in=4&min=5")
  expect warnings(tab) == [] and compared(tab) == ["Level with the team", "4 worse", "4 worse"]
}

test "on All play, too few possessions at one end bring a warning, and change no figure" {
  tab = open_tab("/?play=all&match=1&min=55")
  expect warnings(tab) == []
  tab.visit("/?play=all&match=1&min=56")
  expect warnings(tab) == ["Too few possessions to judge by"]
  expect tab.texts(css("#rates b")) == ["32:00", "20", "16", "+4"]
}
