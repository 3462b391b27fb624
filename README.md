# Water Polo Lineup Splits

A dashboard for a water polo coach who wants to know which players work well together. It invents a
season of 22 score sheets for a Hungarian club, and rebuilds who was in the water for every
possession. It runs in the browser, with no server. It's written in Stet, whose pages are
experimental, and has been tried only in Chromium.

    stet run --watch    # serves it at http://127.0.0.1:8080 (needs Node 22.15 or later)
    stet test           # runs the tests, a few of them in Chromium
    stet prove          # proves the claims
    stet release        # writes the site to site/dist

## Using it

- **Choose a situation:** even play, an extra player or a player down, over the season or one match.
- **Choose All play** for the whole of it: every shot, the scorers and each player's time. It mixes
  the situations, so it ranks and compares nothing.
- **Click a cap** once for in the water, and twice for out. The rates, the pool chart and the
  goal-mouth chart follow. Pick a shot to see its lineup, or switch to zones.
- **Pick a pair** from the grid or the two lists, to see them together, each alone and both resting.
- **Rank the lineups,** and set how many possessions are enough.
- **Rank units** of two to six field players in their place, to see what each player adds. A switch
  leaves only the partnerships and clashes.
- **Replay a match,** to see who was in the water at any second.

The match, tab, marks, pair, size of units and that switch are in the address, so Back undoes them
and a link shares them. All play is `play=all`.

An address that was edited by hand is read loosely. If just two of the parts after `play=` are
numbers, both from 1 to 7, they're taken as the head counts. So `play=7.x.6` opens Extra player, and
`play=1.1` adds an empty tab. Other nonsense there means even play.

Three pairs have a hidden effect on each other, in every season. Look for them before you read
site/src/invent/talent.stet.

## The rules that it keeps

1. Every second of play belongs to exactly one lineup and one numerical situation.
2. An excluded player is never counted as being in play.
3. Lineups are compared only within the same situation.
4. Lineups with few possessions go unranked.
5. Every exclusion of a defender is counted exactly once, as earned by the possession that it ends.
6. A pair is called better or worse beyond luck just when it's so against each player alone, in the
   same situation.
7. In a situation, a pair is judged just when Together and both Alone rows have enough possessions.
8. Swapping the two players swaps the gaps, and never changes the conclusion.
9. A unit's time, goals and possessions are exactly those that the rates show once its players are
   marked in.
10. A unit of two never disagrees with that pair's gaps or verdict, under any marks.
11. A unit is ranked only against units of its size in the same situation, and never with too few
    possessions.
12. Under any marks, All play's time, goals, possessions and shots are the sums of those on the other
    tabs.
13. With no marks, a match's goals on All play are its final score.
14. Under any marks, the scorers and All play's goal difference agree with the goals that the rates
    count.
15. At any width from 360 pixels, under any marks, neither the page nor the table of lineups scrolls
    sideways.
16. Play with too few possessions is never compared with the team's.

All play never ranks or judges, since a lineup that often had the extra player would look better
than it is.

- On All play, pairs, lineups and units have their time, goals and possessions, and a click on one
  filters the page. They have no rate, rank, gap, color or verdict, and the page says why.
- The grid there has each pair's whole minutes together. Lineups and units are in order of time, and
  can't be sorted by goals. "Only partnerships and clashes" is hidden and ignored, and keeps its
  setting. The least number of possessions only affects the rates' warning.
- The rates there are still per 100 possessions, with a warning if either side has too few. They're
  never called better or worse than the team's.
- The goal difference there is the goals scored less the goals conceded, with no margin for luck.
  It's a dash only when no play fits the marks. On the other tabs it's per 100 possessions.
- A click there on a short-handed lineup also marks everyone else out. Otherwise it would select the
  full lineups that have those players too.

The brief left these open, and they have been decided since.

- An exclusion lasts 18 seconds, or until a goal is scored or the player's side wins the ball. A
  third is for the rest of the match. A substitute for an excluded player waits out the time.
- An exclusion empties the place that its player has, or had last. If he's given a second place
  while he's out, both stay empty. The invented coach never sends such a player in.
- Once six have fouled out there's no substitute, and we play on a player short, as in season 39's
  match 19. That counts as a player down, along with exclusions, so lineups and pairs there are
  judged by goals conceded alone. The rates and charts show our attacks too, and the rates have a
  warning if they're few.
- The ball belongs to the side that last won it. Of two wins in one second, the later line counts.
- A possession ends when the ball is won, an exclusion is called, or anyone enters or leaves the
  water. So an attack that earns an exclusion in even play is one even possession without a goal,
  and then one with the extra player.
- An exclusion that's called in the second when another runs out ends the possession too. That
  possession has earned it, in its own situation and lineup, and no even one comes between the two.
- A defender is a player whose side didn't have the ball in the second before the call. Two who are
  excluded in one second count as two. Nobody earns an attacker's exclusion, or one in the match's
  first second, which has no possession to end. The invented matches have none of these.
- A situation is an exact head count, so 6 on 4 isn't mixed with 6 on 5.
- A lineup includes its goalkeeper.
- An excluded player counts as absent, and as resting. So the goals that follow his own exclusion go
  against his partner alone or Both resting, and never against him.
- Even play is ranked by goal difference, an extra player by goals scored, and a player down by
  goals conceded. All are whole goals per 100 possessions, and lineups that tie share a rank.
- A goal difference per 100 is rounded once, and a half away from zero. So it can be one away from
  the difference of the two rates beside it: 29.5 less 16.2 is shown as 30, 16 and +13.
- "Few" is under 15 possessions, which the coach can set from 5 to 60. Even play needs that many at
  each end. An unranked lineup, or a four-way row with too few, has its time and counts, and a dash
  for each rate.
- Under the warning of too few possessions, no rate is compared with the team's. Under that of too
  few short-handed attacks, only the rate that the situation is judged by is.
- Marks hide whole lineups without changing their ranks. A pair's figures ignore marks on those two.
- A pair's verdict gives two gaps, in the pair's order: Together against each Alone row. A gap is
  the difference between the figures shown, and has its own margin for luck, from those two rows.
  Both resting plays no part.
- A verdict is green or red only if both gaps go the same way, and each is larger than its rounded
  margin. If they go the same way otherwise, it says that luck could explain one. If they go
  opposite ways, or either is 0, it shows neither a partnership nor a clash.
- The grid's key gives the team's rate. Where there's none, it just reads "Worse than the team".
- A unit is two to six field players. It has every possession in which all of them were in the
  water, whoever else was and whoever kept goal. Each one that played has a row, and is ranked as a
  lineup is. The order is by rank, then more time, then lower caps.
- Marking a field player in hides the units without him, and changes no figure or rank. Any other
  mark narrows the play that the units' figures and ranks come from.
- A click on a unit marks its players in, or unmarks them if they all are, and keeps the other
  marks. Either way, a unit of two becomes the chosen pair, lower cap first.
- A player's gap compares his unit with the play that had all its other players and not him. It's
  worked out as a pair's is, and is a dash if either has too few possessions. So in a unit of two,
  his gap is the pair's against his partner alone.
- A unit's verdict is a dash if any gap is. Otherwise it follows a pair's rule, over all its gaps:
  "Partnership", "Clash", "Could be luck" or "Neither".
- "Only partnerships and clashes" hides units without changing their ranks, and the counts are of
  the rows that are left. Whole lineups ignore it, and it's as it was left on going back to units.
- "Scorers" lists everyone who took one of our selected shots, scoring or not. The order is by most
  goals, then fewest shots, then lower cap. All are in view without scrolling the list.
- Tabs that don't fit on one line, as on a phone, go on to another. So do a row's players, where the
  table's columns need the room.
- "Luck" is an approximate 95% interval. It doesn't allow for teammates or opponents. For pairs, the
  warning about teammates is at the foot of the page.
- The invented matches have no penalty shots, timeouts or shoot-outs.
- The page reads only invented sheets, and the rules trust them. A goal counts for whoever had the
  ball, two with no restart between them make 200 per 100, and eight opponents can be out at once.
  An exclusion on the bench takes a teammate out of the water, and a shot from 9.7 m out or more is
  in no zone. The invented seasons have none of these.

## What's proved

These hold for every score sheet, and not just the invented ones. The claims are in site/src/rules.
Two things that many of them depend on are only tested:

- **The margins for luck.** A verdict is proved to follow from its gaps and their margins. That a
  gap's margin is the right size, or comes from the right two rows, isn't proved. So it's only
  tested that a partnership or a clash is really beyond luck, for pairs and for units.
- **The page itself.** The proofs are about the rules' answers. They don't cover what a click marks,
  which play the page hands to the rules, or how it draws, orders and shortens what comes back.

**Who is in the water** (rule 2)

- A substitution changes just one place, from its second on. It's refused just when it's out of
  order, the one leaving isn't playing, or the one entering already is.
- An exclusion runs from its call until 18 seconds are up, a goal is scored or the player's side
  wins the ball, whichever is first.
- Our lineup is exactly the seven who aren't on the bench, less anyone who is excluded, has fouled
  out, or is waiting to replace an excluded player. The same players always make the same lineup.
- The opponents are one short for each of their exclusions that's running.
- We have seven in when none of our exclusions is running, and six when one is. That supposes that
  those who fouled out were replaced, and that the excluded player has played and wasn't sent back
  in for someone else while he was out.

**Possessions** (rules 1 and 5)

- Each second of a match is in exactly one possession, which has that second's lineup, head count
  and shots, and belongs to the side that had the ball.
- A possession lasts at least a second. It ends with a won ball, an exclusion, a change in the water
  or the end of the match, and for no other reason.
- Each exclusion after the match's first second ends exactly one possession. A possession has earned
  all those that were called on its defenders as it ended, and no others. A match's total is that of
  the defenders' exclusions on its sheet.

**Figures and rankings** (rules 3, 4, 14 and 16)

- Each situation that came up is listed once. A selection has exactly the possessions of its
  situation that fit the marks, or on All play those of any situation.
- A total has its possessions' time, and each side's own possessions, goals and exclusions earned. A
  rate is goals per 100 of those possessions, rounded to the nearest whole number. A goal difference
  per 100 is the nearest whole number to the exact one.
- Each lineup that played in a situation has one row, made from its own possessions there, and there
  are no other rows.
- Even play is judged by goal difference, an extra player by more goals scored, and a player down by
  fewer conceded.
- A lineup is unranked just when it has too few possessions. Ours count with an extra player, and
  theirs with a player down. Even play needs enough of each.
- A rank is one more than the number of ranked lineups whose rounded figure is better. Scoring at
  least as often, while conceding no more often, is never judged to be worse.
- Rounding can make two lineups tie, but never ranks one behind another that did no better.
- A rate is compared with the team's just when it, the team's and the rate that the situation is
  judged by all have enough possessions. That this agrees with the warning shown is only tested.
- Each possession is in the right one of a pair's four rows, and their times add up to the whole.
  The marks for a row select just the play that it adds up.
- The grid's figures for every pair, in both orders, are those of its Together row, under any marks.
- The shots for the charts are those of one side's selected possessions, each once and with its own
  lineup. The zones have no gaps or overlaps inside the goal's frame, or in the pool short of 9.7 m
  out and 7.5 m to either side.
- The order for drawing them has all of those shots, with the goals on top.
- The scorers are those who took one of those shots and nobody else, each with his own goals and
  shots. They're in order of most goals, then fewest shots, then lower cap. Their goals add up to
  those that the rates count, if each was scored by the side that had the ball.

**A pair's verdict** (rules 6 to 8)

- In a situation, a pair is judged just when Together and both Alone rows have enough possessions.
  Its two gaps are then the differences between those rows' figures.
- It's a partnership just when both gaps are for the better and larger than their margins, and a
  clash just when both are for the worse and larger. It's "neither" just when they go opposite ways
  or one is 0.
- A row's own margin for luck ignores their attacks when we have an extra player, and ours when
  we're a player down.
- A pair is never called a partnership if the team did as well with either player alone, or a clash
  if it did as badly, even before rounding.
- Swapping the two players swaps the gaps and their margins, and never changes the conclusion.

**Units** (rules 9 to 11)

- Each set of field players of the chosen size that played together has one row, and there are no
  others. Marking a field player in hides the rows without him, after they've been ranked. Every
  other mark narrows the play first.
- A unit's time, goals and possessions are those of the play that's selected once its players are
  marked in.
- In a situation, a unit is unranked just when it has too few possessions, counted as for a lineup.
  Its rank is one more than the number of ranked units of its size, in the same play, whose rounded
  figure is better.
- A player's gap is worked out as a pair's is, between the unit's play and the play that lacked only
  him. In a situation, there's none just when either has too few possessions.
- A unit has no verdict just when a gap is missing. Otherwise it's a partnership just when all gaps
  are for the better and larger than their margins, a clash just when all are for the worse and
  larger, and "neither" just when they go different ways or one is 0.
- Under any marks, a unit of two that has a row has a verdict just when that pair does. It then has
  the same gaps, margins and conclusion.
- A unit is never called a partnership if the rest did as well without one of its players, or a
  clash if they did as badly, even before rounding.

**All play** (rules 3 and 12 to 14)

- Under any marks, its time and each side's goals, possessions and shots are the sums of those in
  the situations that came up.
- Its goal difference is the goals scored less the goals conceded, and there's none just when there
  are no possessions.
- With no marks, a match's goals and goal difference are those of its final score, if each goal was
  scored by the side that had the ball. That invented matches are like that is only tested.
- No lineup or unit has a rank, no unit has a gap and no pair has a verdict on All play, or from any
  play that mixes head counts. No rate on All play is compared with the team's. That the grid has no
  colors there is only tested.
- Each lineup that played has one row, made from all its possessions. The marks for that row select
  just the play with those very players, even if they were short-handed.

**Where the proofs stop.** They say nothing of a calculation that stops with an error, as a sum too
large for an Int would. They take the sheet at its word: a goal counts for the side that had the
ball, whoever is said to have shot, and nothing stops more opponents being excluded than there are.
Nothing is proved about inventing a season, or about who is credited with a save.

## What's checked as it runs

That the seven places have seven different players, that a pair has two, and that a gap's margin is
a number. It wouldn't be if a row had many more goals than possessions. Also that no gap or band is
given a margin on All play.

## What's only tested

- That invented matches make sense: only the side with the ball shoots, a shooter is in the water,
  and nobody is sent in while he isn't allowed to play.
- The sizes of the margins for luck. Gaps and margins are compared with reckoning.tests for
  generated seasons and pairs, in all three kinds of play. So are the bands and the words on the
  page, for a drawn pair with each kind of verdict in each kind of play.
- The zones' counts and the saves, and that no scorer is listed twice.
- That the address keeps the choices.
- All that the page shows. site/src/panels.tests reads back the tabs, rates, squad, shot counts,
  scorers, saves, four ways, grid, lineups and replay, at ten drawn addresses, in four odd matches
  and after clicks. It compares them with reckoning.tests, which works from the score sheets with
  none of the page's rules. The draws are the same each time, and raising `draws` tries more.
- All play, in the same way, under four drawn choices and after clicks on lineups of five, six and
  seven. Its figures are compared with the sums of the other tabs' at three addresses, and with the
  44 scores of two seasons. That every tab is in view is tested at 360, 768, 1024 and 1280 pixels.
- The table of units, with its order, its switch and its words. Every row is compared with
  reckoning.tests at each size, in a drawn season and under drawn choices.
- That nothing scrolls sideways (rule 15). site/src/layout.tests tries 13 widths from 360 to 1280
  pixels, with none to thirteen drawn marks and with each size of row. That all eleven scorers are
  in view is tested at five widths.
- That the arrow keys go through a player's partners, and that only a shot that's picked or pointed
  at is described. That the buttons which step through the shots cover no text.
- Where shots are drawn, only at fixed addresses. Those tests' figures came from the owner or from
  a program that isn't kept, and change if site/src/invent does.

As a check on the claims themselves, rules/timekeeper.tests follows a match with a countdown for each
exclusion. Its possessions are compared with the page's, for invented matches and for drawn sheets
that have what those don't, such as exclusions of attackers or of players on the bench.

## The code

In site/src, rules/ has the rules, invent/ makes up the season, choices.stet and dashboard.stet have
the state, and views/ draws it.

It uses Stet's look, tabs, tooltips, icons and data table. It leaves out the combobox, since a plain
select is enough for 13 players or 22 matches, and extra/zoomable, since each chart fits its panel
and buttons step through shots that overlap. The grid of pairs is a heat map with nothing to sort or
page, so it isn't a data table.
