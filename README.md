# Water Polo Lineup Splits

A dashboard for a water polo coach who wants to know which players work well together. It invents a
season of 22 score sheets for a Hungarian club, and rebuilds who was in the water for every
possession. It runs in the browser, with no server. It's written in Stet, whose pages are
experimental, and has been tried only in Chromium.

    stet run --watch    # serves it at http://127.0.0.1:8080 (needs Node 22.15 or later)
    stet test           # runs the tests, a few of them in Chromium
    stet prove          # proves the claims
    stet release        # writes the site to site/dist

## Using it

- **Choose a situation:** even play, an extra player or a player down, over the season or one match.
- **Click a cap** once for in the water, and twice for out. The rates, the pool chart and the
  goal-mouth chart follow. Pick a shot to see its lineup, or switch to zones.
- **Pick a pair** from the grid, to see the two together, each alone and both resting.
- **Rank the lineups,** and set how many possessions are enough.
- **Replay a match,** to see who was in the water at any second.

The match, situation, marks and pair are in the address, so Back undoes them and a link shares them.
Three pairs have a hidden effect on each other, in every season. Look for them before you read
site/src/invent/talent.stet.

## The rules that it keeps

1. Every second of play belongs to exactly one lineup and one numerical situation.
2. An excluded player is never counted as being in play.
3. Lineups are compared only within the same situation.
4. Lineups with few possessions go unranked.
5. Every exclusion of a defender is counted exactly once, as earned by the possession that it ends.

The brief left these open, and they were decided here.

- An exclusion lasts 18 seconds, or until a goal is scored or the player's side wins the ball. A
  third is for the rest of the match. A substitute for an excluded player waits out the time.
- A possession ends when the ball is won, an exclusion is called, or anyone enters or leaves the
  water. So an attack that earns an exclusion in even play is one even possession without a goal,
  and then one with the extra player.
- An exclusion that's called in the second when another runs out ends the possession too. That
  possession has earned it, in its own situation and lineup, and no even one comes between the two.
- A defender is a player whose side didn't have the ball in the second before the call. Two who are
  excluded in one second count as two. Nobody earns an attacker's exclusion, or one in the match's
  first second, which has no possession to end. The invented matches have none of these.
- A situation is an exact head count, so 6 on 4 isn't mixed with 6 on 5.
- A lineup includes its goalkeeper. An excluded player counts as absent, and as resting.
- Even play is ranked by goal difference, an extra player by goals scored, and a player down by
  goals conceded. All are whole goals per 100 possessions, and lineups that tie share a rank.
- "Few" is under 15 possessions, which the coach can set from 5 to 60. Even play needs that many at
  each end. An unranked lineup's row has its counts, but no rates.
- Marks hide lineups without changing their ranks. A pair's figures ignore marks on those two.
- "Luck" is an approximate 95% interval. It doesn't allow for teammates or opponents.
- The invented matches have no penalty shots, timeouts or shoot-outs.

## What's proved

These hold for every score sheet, and not just the invented ones. The claims are in site/src/rules.

- Each second of a match is in exactly one possession, which has that second's lineup, head count
  and shots.
- No possession counts a player for a second in which he's excluded, fouled out or on the bench.
  While none of our exclusions is running, everyone else who holds a place is counted.
- An exclusion starts when it's called and lasts at most 18 seconds. It ends sooner only after a
  goal or a won ball.
- Each exclusion after the match's first second ends exactly one possession. A possession has earned
  all those that were called on its defenders as it ended, and no others. Which side was defending,
  and adding up the exclusions that the page shows, are only tested.
- A possession lasts at least a second. It only ends with a won ball, an exclusion, a change in the
  water or the end of the match.
- A selection has exactly the possessions of its situation that fit the marks.
- Each lineup of a situation has one row, made from its own possessions in that situation. It's
  unranked just when it has too few, and of two ranked lineups the better one is ahead. Adding the
  possessions up, which of them count toward the minimum, and what makes a rate better in each
  situation are only tested.
- A pair's four parts put each possession in the right part, and their times add up to the whole.
- A rate is rounded to the nearest whole number, and the charts' zones have no gaps or overlaps.

## What's only tested

- That a goal or a won ball does end an exclusion, that a substitute waits, that the other players
  stay counted during an exclusion, and how many opponents are in. Invented matches are compared at
  every second with a separate model of a timekeeper.
- That a substitution leaves the other six places alone, and lasts until the next one.
- Whose ball each possession is, the totals, the margins for luck and the verdict on a pair.
- That invented matches make sense, and that the address keeps the choices.
- All that the page shows. Page tests read back its figures, lists and drawings, and compare them
  with answers that the owner or a separate program worked out from the score sheets. That program
  isn't kept here, so a change to site/src/invent means working those answers out again.

## The code

In site/src, rules/ has the rules, invent/ makes up the season, choices.stet and dashboard.stet have
the state, and views/ draws it.

It uses Stet's look, tabs, tooltips, icons and data table. It leaves out the combobox, since a plain
select is enough for 13 players or 22 matches, and extra/zoomable, since each chart fits its panel
and buttons step through shots that overlap. The grid of pairs is a heat map with nothing to sort or
page, so it isn't a data table.
