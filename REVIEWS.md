# Reviews

## 2027-01-08, at ac2f363

One bug was found, in the list of scorers. No figure on the page was wrong.

### Bug: All play leaves out some of those who scored

- **Input:** `?play=all&match=1`, the ticket's own 13–9 win.
- **Right answer:** eight scorers, whose goals add up to 13. The ticket asks for "the whole of it",
  with "who scored", so that the coach needn't add it up by hand. README.md promises "every shot,
  the scorers", and gives no limit.
- **What it did:** it lists Fodor 3/4, Révész 2/3, Halász 2/4, Kertész 2/5, Pintér 1/1, Gulyás 1/2
  and Lantos 1/4. That's 12 goals, under a legend that says "Goal 13". Török scored as many as the
  last three, and isn't there. He appears, with 1/5, once `&in=8` is added. The heading is "Top
  scorers", but nothing says that anyone was left out, and there's no way to see the rest.
- **How often:** the list stops at seven, on every tab, and 10 of season 1's 22 matches have more
  scorers than that. `?play=all&match=11` names 7 of 10, with 15 of the 18 goals. `?play=all` has
  232 of the season's 313.

### For the owner to decide

These follow README.md, so they aren't counted as bugs, but each could mislead the coach.

1. **Should All play show a goal difference per 100?** It can point the opposite way from the score.
   `?play=all&match=11` was lost 18–19, and reads "Goal difference +4 per 100 each way", with no
   warning. An exclusion splits an attack into two possessions, so the side that earns more of them
   looks the worse: here we had 52 and they had 62. It happens in 120 of the 4,422 matches of
   seasons 0 to 200.
2. **Should a pair's verdict warn that it doesn't allow for teammates?** Five pairs get a green or
   red verdict in season 1's even play, and three of them have no hidden effect on each other:
   `?pair=3.12`, `?pair=4.8` and `?pair=2.9`. Each reads "Both gaps are more than luck usually
   explains". The units have a warning beside them, but the pairs' is at the foot of the page.
3. **Should the rates compare too few possessions with the team's?** At `?`, sort the lineups by
   time and click the second, which played for 0:12. It's unranked, but the rates say "15 better
   than the team" from one possession, under the warning that there are too few.
4. **Should a player be charged with the goals that follow his own exclusion?** At
   `?play=6.7&pair=3.8`, the goals conceded while Kertész is excluded go against "Török alone" or
   "Both resting". So a player who is often excluded can make his partner look worse.

### What was tried

- A model written from README.md's rules, which shares no code with the page, was run over the
  sheets of all 65,536 seasons. None has a shooter who's out of the water or without the ball, a
  player sent in while he's barred, a fouled-out player left unreplaced while there's a substitute,
  an exclusion of an attacker or on the bench, two goals in a possession, or a shot in no zone.
- About 5,800 random steps in Chromium, starting from seasons 1, 39 (match 19) and 65535. They took
  in marks, tabs, matches, pairs, units, sorting, paging, the minimum, shots, the replay and Back.
  After each, the rates, squad, shots' positions, zones, top seven scorers, saves, four ways,
  verdict, grid, table and replay were compared with the model. Nothing differed or panicked.
- Addresses with repeated, contradictory, malformed and very long values, all 13 players marked in,
  and the two goalkeepers as a pair. Clicking a tab twice, arrow keys on the tabs, changing the
  match during a replay, and playing past its end.
- Pictures at 1280 pixels, and at 360 with touch and dark mode. With units of six over a season on
  All play, a click on a cap took 70 to 120 ms.

## 2027-01-08, at be9abdc

This review looked where the last one didn't: the released site, the browser's history, and the
layout once players are marked. It found two bugs, and neither makes a figure wrong. The last
review's bug and questions are still open.

### Bug: on a phone, picking a lineup pushes the tabs off the screen

- **Input:** on a phone 390 pixels wide, open `?play=all&match=1`. Go to page 2 of the lineups, tap
  the first one of six players (0:18), and swipe down the page. That's the same as opening
  `?play=all&match=1&in=1.2.3.5.7.11&out=4.6.8.9.10.12.13`.
- **Right answer:** the page still fits the screen, and the tabs stay at the top, as they do with no
  marks. The ticket says that they "must stay readable on a laptop and a phone", and every figure
  depends on which is chosen.
- **What it did:** the page grows to 796 pixels wide, and the tabs scroll out of sight altogether.
  The label above the grid of pairs runs off the screen at "…Fodor and Gulyás, with", so all seven
  who are marked out are cut off.
- **How often:** each of the ten best lineups at `?` makes the page too wide, at both 360 and 390
  pixels. After a tap on the best, swiping down hides the whole first row of tabs, with the chosen
  one. Five marks can be enough to widen the page, as in `?in=4.6&out=3.8.9`. This was seen in
  Chromium's phone emulation, with touch, and not on a real phone.

### Bug: some nonsense after `play=` doesn't mean even play

This is a small one, since it takes an address that was edited or damaged.

- **Input:** `?play=7.x.6`, `?play=all.7.6`, `?play=7.1` and `?play=1.1`.
- **Right answer:** even play, with 587:01. README.md and the ticket both say that whatever makes no
  sense there means even play, and `?play=7.7.7` does.
- **What it did:** the first two open Extra player. The others add an empty tab and open it:
  "6 extra, 6 on 0", and a second "Even play", at "0 on 0".

### For the owner to decide

1. **Should whole lineups fit a tablet or a small laptop, as units do?** At `?` and 1024 pixels, the
   table hides Difference, which is what the lineups are ranked by. It also cuts Conceded so that
   only the first digit of "2 in 61" shows, and the best lineup seems to have conceded 2 per 100,
   when it's 3. The table does scroll sideways, and README.md only says that units fit. Difference
   is cut off from 769 to about 880 pixels, and from 1000 to about 1150.

### What was tried

All of it was in Chromium, on the site that `stet release` writes. Nothing panicked.

- Serving it from a subfolder and as index.html, and reloading. Opened as a file, it says that it
  needs a web server.
- Back after two drags of the minimum, after its arrow keys, after swapping a pair, and after
  leaving the page. The controls always matched the address, which also caught up after 400 quick
  presses on a cap.
- Each column's sort, in both directions, and then carried to other tabs. Unranked lineups never
  came first by a rank or a rate, and All play never took on a sort by goals.
- Following 136 shots to the replay, from both ends. The match, clock, ball and lineup agreed for
  each. Clicking the replay's chart at each goal of match 1 landed within a pixel of it.
- Clicking or tapping the same spot again, on caps and on a pair's rows, at five screen sizes.
- 25 widths from 320 to 1920 pixels, at seven addresses, and a phone on its side.
- "Another season" 240 times during a replay. Each took about a quarter of a second, and memory
  stayed level.
