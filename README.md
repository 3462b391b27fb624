# Water Polo Lineup Splits

This page helps a water polo coach find out which players work well together. It invents a season of
22 score sheets for a Hungarian club, and rebuilds who was in the water for every possession. Even
play is kept apart from play with an extra player or a player down, so that nobody looks good just
for having had the extra player. The page runs in the browser, with no server.

## Start it

You need Stet, and Node 22.15 or later. Run this in the project's folder, and open
http://127.0.0.1:8080.

    stet run --watch

## Find out whether two players work well together

Choose a situation from the tabs at the top. Under "Who works well together?", pick two players from
the lists or the grid. The page compares the team's play with both of them against its play with
each one alone.

For example, open http://127.0.0.1:8080/?pair=4.6, which is Halász and Medve in season 1's even
play. The figure on each row is the goal difference per 100 possessions.

| Row | Time | Scored | Conceded | Figure |
|-|-|-|-|-|
| Together | 204:21 | 105 in 348 | 49 in 334 | +16 |
| Halász alone | 98:47 | 30 in 164 | 25 in 165 | +3 |
| Medve alone | 112:51 | 18 in 187 | 35 in 197 | −8 |
| Both resting | 171:02 | 41 in 287 | 35 in 290 | +2 |

The verdict below the rows is green, which means that they do work well together:

> With both, the team is 13 goals per 100 better than with Halász alone, and 24 better than with
> Medve alone. Both gaps are more than luck usually explains.

A verdict doesn't allow for teammates or opponents, and among 78 pairs a few stand out by luck.
Three pairs really do affect each other, so look for them before you read
site/src/invent/talent.stet.

You can also click a player's cap once to mark him in the water, and twice to mark him out, and the
rates and shot charts follow. The table ranks whole lineups, or units of two to six players, and the
replay shows who was in the water at any second. The All play tab adds all the situations together.

## The rules

The rules in bold must always hold.

### Who is in the water

**Every second of play belongs to exactly one lineup and one situation. An excluded player is never
counted as being in play.** A lineup includes its goalkeeper. A situation is an exact head count, so
6 on 4 isn't mixed with 6 on 5.

An exclusion lasts 18 seconds, or until a goal is scored or the player's side wins the ball. It
empties the place that he has or had last, so a substitute waits out the time. If he's given a
second place while he's out, both stay empty. He counts as absent and as resting, so the goals that
follow never go against him.

A third exclusion is for the rest of the match. Once six have fouled out there's no substitute, and
we play on short, as in season 39's match 19. That counts as a player down, though the rates and
charts then show our attacks too.

### Possessions

The ball belongs to the side that last won it, and of two wins in one second the later line counts.
A possession ends when the ball is won, anyone enters or leaves the water, or an exclusion is
called, even in the second when another runs out. So an attack that earns an exclusion in even play
is one even possession without a goal, and then one with the extra player.

**Every exclusion of a defender is counted exactly once, as earned by the possession that it ends.**
A defender's side is the one that didn't have the ball in the second before the call. Nobody earns
an attacker's exclusion, or one in the match's first second.

### Rates and ranks

**Lineups are compared only within the same situation, and a unit only with units of its size
there.** Even play is judged by goal difference, an extra player by goals scored, and a player down
by goals conceded, all in whole goals per 100 possessions. A difference is rounded once, with a half
going away from zero, so 29.5 less 16.2 is shown as 30, 16 and +13. Those that tie share a rank, and
marks hide whole lineups without changing their ranks.

**Play with too few possessions is never ranked, judged or compared with the team's, and a pair is
judged just when Together and both Alone rows have enough.** Enough is 15, which the coach can set
from 5 to 60, and even play needs that many at each end. A row with too few keeps its time and
counts, and has a dash for each rate. The rates at the top keep their figures, with a warning. If
it's only the short-handed side's attacks that are too few, the rate that the situation is judged by
is still compared. The grid's key gives the team's rate if there is one.

### Pairs

A pair has two gaps, from Together to each Alone row, and marks on those two players are ignored. A
gap is the difference between the figures shown. Its margin for luck is an approximate 95% interval
from the same two rows.

**A pair is called better or worse beyond luck just when it's so against each player alone, in the
same situation.** Both gaps must go the same way, and each must be larger than its rounded margin.
If they go the same way otherwise, it could be luck. If they go opposite ways, or either is 0, it's
neither a partnership nor a clash. **Swapping the two players swaps the gaps, and never changes the
conclusion.**

### Units

A unit is two to six field players, whoever else was in the water, and each one that played has a
row. **Its time, goals and possessions are exactly those that the rates show once its players are
marked in.** Units are in order of rank, then more time, then lower caps. Marking a field player in
hides the units without him, and changes no figure or rank. Any other mark narrows the play that
those come from.

Each player has a gap, from the unit to the play that had all its other players and not him. The
unit's verdict follows a pair's rule over all its gaps, and is a dash if any gap has too few
possessions. **A unit of two never disagrees with that pair's gaps or verdict, under any marks.**

A click on a unit marks its players in, or unmarks them if they all are, and keeps the other marks.
A unit of two also becomes the chosen pair, lower cap first. "Only partnerships and clashes" hides
the other units without changing any rank, and the counts are of the rows that are left. Whole
lineups and All play ignore that switch, and it keeps its setting.

### All play and the scorers

**Under any marks, All play's time, goals, possessions and shots are the sums of those on the other
tabs. With no marks, a match's goals there are its final score.**

All play never ranks or judges, so its pairs, lineups and units have only their time, goals and
possessions. The grid has whole minutes together, and the table is sorted by time and can't be
sorted by goals. The rates at the top are still per 100, with a warning if either side has too few,
and are never compared with the team's. The goal difference is in plain goals, with no margin, and
is a dash only when no play fits. A click on a short-handed lineup also marks everyone else out, so
that it selects no fuller lineup.

**Under any marks, the scorers and All play's goal difference agree with the goals that the rates
count.** "Scorers" lists everyone who took one of our selected shots, by most goals, then fewest
shots, then lower cap.

### The screen and the address

**At any width from 360 pixels, under any marks, neither the page nor the table of lineups scrolls
sideways.** Tabs and a row's players go on to another line if they need to, and all the scorers are
in view.

The season, match, tab, marks, pair, minimum, size of units and switch are in the address, so Back
undoes them and a link shares them. Whatever makes no sense there keeps its default. All play is
`play=all`. Otherwise, if just two of the parts after `play=` are numbers, both from 1 to 7, they're
the head counts with goalkeepers. So `play=7.x.6` opens Extra player, and `play=1.1` adds an empty
tab.

### The score sheets

The page reads only invented sheets, which have no penalty shots, timeouts or shoot-outs, and it
takes them at their word. A goal counts for whoever had the ball, two goals with no restart between
them make 200 per 100, and eight opponents can be out at once. An exclusion on the bench takes a
teammate out of the water, and a shot from 9.7 m out or more is in no zone. No invented season is
known to have any of these.

## What's proved

`stet prove` proves the claims in site/src/rules for every score sheet, and not just the invented
ones.

- **Who is in the water.** Each second's lineup and head count follow from the substitutions and
  exclusions, as the rules say. One exclusion of ours costs exactly one player, supposing that those
  who fouled out were replaced, and that the excluded player has played and wasn't given a second
  place.
- **Possessions.** Each second is in exactly one, which has its lineup, ball and shots. They end for
  just the reasons given, and each defender's exclusion is earned once.
- **Rates and ranks.** A selection has exactly the play that fits the tab and the marks. Each lineup
  and unit that played has one row, with the right totals, rounding and rank. Rounding never puts a
  lineup behind one that did no better.
- **Too few possessions.** Such play gets no rank, gap, verdict or comparison with the team, and in
  a situation any other play gets its rank and gaps. No rate at the top comes from too few without a
  warning, and the comparisons agree with that warning.
- **Pairs and units.** A pair's four rows share out all the play, and the grid has each pair's
  Together row. A verdict follows from its gaps and margins, whichever way round the players are. No
  pair or unit is called a partnership if the rest did as well without one of them, or a clash if
  they did as badly, even before rounding. A unit agrees with the rates, and a unit of two with its
  pair.
- **All play.** It's the sum of the other tabs, and has no rank, gap, verdict or comparison. A
  lineup's marks there select just its own play.
- **Shots and scorers.** The charts are given each selected shot once, with the goals on top. The
  zones have no gaps or overlaps inside the goal, or within 9.7 m out and 7.5 m to either side. The
  scorers have their own goals and shots, and are in order.
- **Goals.** The scorers' goals add up to the rates', and a match's goals and goal difference on All
  play are those of its final score. Both suppose that only the side with the ball scores.

The proofs cover the rules' answers, and not what the page asks of them or draws. They don't say
that a margin for luck is the right size, so it's only tested that a verdict is really beyond luck.
They also say nothing of a calculation that stops with an error, as a sum too large for an Int
would.

Three things are checked as the page runs: that the seven places have seven different players, that
a pair has two, and that a gap's margin is a number.

## What's only tested

`stet test` runs the tests, some of them in Chromium.

- **What the page shows and what a click does.** Every panel is read back and compared with
  reckoning.tests, which works from the score sheets with none of the page's rules. That covers ten
  drawn addresses, some odd matches, each size of unit, All play and runs of clicks. The draws are
  the same each time, and raising `draws` in panels.tests tries more. Most of the wording, and where
  shots are drawn, are tested only at fixed addresses.
- **The margins for luck, the saves and the zones' totals** are compared with that reckoning too.
  Each zone's own count is tested at one address.
- **Invented matches make sense.** In generated matches, only the side with the ball shoots, a
  shooter is in the water, and nobody is sent in while he's barred.
- **The address** gives back any generated choices.
- **Nothing scrolls sideways.** layout.tests tries 14 widths from 360 to 1280 pixels, with none to
  thirteen marks and with each size of row.

As a check on the claims themselves, rules/timekeeper.tests follows a match with a countdown for
each exclusion. Its possessions are compared with the page's, for invented matches and for odd
sheets.

Stet's pages are experimental. This one has been tried only in Chromium, and never on a real phone.

## The code

In site/src, rules/ has the rules and their claims, and invent/ makes up the season. The state is in
choices.stet and dashboard.stet, listing.stet decides what the table lists, and views/ draws the
page. The page tests' helpers are in testing/. `stet release` writes the site to site/dist.

All play is a `situation` of none. A goal difference per 100 is a `net_rate` in the code, where
`goal_difference` means plain goals. reckoning.tests, rules/timekeeper.tests and the spec functions
repeat the code's work on purpose, so keep them apart from what they check.

The page uses Stet's look, tabs, tooltips, icons and data table. It leaves out the combobox, since a
plain select is enough for 13 players or 22 matches, and extra/zoomable, since each chart fits its
panel and buttons step through shots that overlap. The grid of pairs is a heat map with nothing to
sort or page, so it isn't a data table.
