// The figures here are the owner's, for season 1 unless the address gives another.
import test_tabs { css, open_tab }

with test_tabs

test "on All play, the goal difference is the goals scored less the goals conceded" {
  (choices, difference) = each(
    ("match=11", "−1 goal"),
    ("match=8", "0 goals"),
    ("match=17", "+1 goal"),
    ("match=all", "+63 goals"),
    ("in=4.6", "+75 goals"),
    ("match=1&in=1.2.3.5.7.11&out=4.6.8.9.10.12.13", "0 goals"),  // We never had the ball.
    ("match=1&in=13", "–"),                                       // No play fits.
  )
  expect open_tab("/?play=all&{choices}").texts(css("#difference dd")) == [difference]
}

test "All play keeps its two rates per 100, and even play its difference" {
  tab = open_tab("/?play=all&match=11")
  expect tab.texts(css("#rates b"))[1..3] == ["35", "31"]
  tab.visit("/?match=11")
  expect tab.texts(css("#difference dd")) == ["+9 per 100 each way", "Give or take 18 for luck"]
  tab.visit("/?play=all&in=4.6")
  expect tab.has_text(css("#goals-us"), "158 goals in")
  expect tab.has_text(css("#goals-them"), "83 goals in")
}
