import ./fixtures { attacks }
import ./sheet { Situation }

// Three lineups with an extra player, two of which differ only in goal, and one in even play.
fn extra_player() -> Sample {
  played = attacks([1, 2, 3, 4, 5, 6, 7], :us, 6, 10, opponents: 6)
    + attacks([2, 3, 4, 5, 6, 7, 13], :us, 0, 10, opponents: 6)
    + attacks([1, 2, 3, 5, 6, 7, 8], :us, 4, 10, opponents: 6)
    + attacks([1, 2, 3, 4, 5, 6, 9], :us, 10, 10)
  Sample(played, Situation { ours: 7, theirs: 6 })
}

// Each unit's caps, goals, possessions and rank.
fn rows(marks: [(Player, Mark)], size: UnitSize, minimum: Minimum = 10) -> List<Text> {
  shown(extra_player(), Map.of(marks, each => each), size, minimum).map(unit => {
    row = unit.standing
    caps = row.players.map(player => "{player.cap}").join(".")
    "{caps}: {row.tally.ours.goals} in {row.tally.ours.possessions}, {row.rank else 0}"
  })
}

expect [2, 3, 4, 5, 6].map(size => possible_units(size).size) == [55, 165, 330, 462, 462]

test "a unit has its play with either goalkeeper, and none from another situation" {
  expect rows([], 6) == ["2.3.4.5.6.7: 6 in 20, 2", "2.3.5.6.7.8: 4 in 10, 1"]
}

test "a unit that's one possession short is unranked, and pushes nobody down" {
  expect rows([], 6, minimum: 11) == ["2.3.4.5.6.7: 6 in 20, 1", "2.3.5.6.7.8: 4 in 10, 0"]
}

test "marking field players in hides units, and changes no figure or rank" {
  expect rows([(:halasz, :present)], 6) == ["2.3.4.5.6.7: 6 in 20, 2"]

  // Five pairs with Török and ten without either him or Halász are ahead.
  expect rows([(:halasz, :present), (:szalai, :present)], 2) == ["2.4: 6 in 20, 16"]
  expect rows([(:halasz, :present), (:szalai, :present), (:rigo, :present)], 2) == []
}

test "a goalkeeper in, or anyone out, narrows the play that the ranks come from" {
  mark: (Player, Mark) = each((:bodnar, :present), (:somogyi, :absent))
  expect rows([mark], 6) == ["2.3.4.5.6.7: 6 in 10, 1", "2.3.5.6.7.8: 4 in 10, 2"]
  expect rows([(:torok, :absent)], 6) == ["2.3.4.5.6.7: 6 in 20, 1"]
}

// A player down, they score 10 of 100 against caps 2, 3 and 4, and more without any one of them.
fn defenders(minimum: Minimum) -> Unit {
  played = attacks([1, 2, 3, 4, 5, 6], :them, 10, 100)
    + attacks([1, 3, 4, 5, 6, 7], :them, 30, 60)
    + attacks([1, 2, 4, 5, 6, 7], :them, 20, 40)
    + attacks([1, 2, 3, 5, 6, 7], :them, 20, 50)
    + attacks([1, 2, 5, 6, 7, 8], :them, 0, 90)
  shown(Sample(played, Situation { ours: 6, theirs: 7 }), Map(), 3, minimum)[0]
}

test "a player's gap is to the play that lacked only him, and conceding less is a gain" {
  unit = defenders(40)
  expect unit.standing.players == [:szalai, :kertesz, :halasz]
  expect unit.gaps
    == [Gap { gain: 40, margin: 14 }, Gap { gain: 40, margin: 16 }, Gap { gain: 30, margin: 14 }]
  expect unit.conclusion() == :partnership
}

test "one comparison with too few possessions leaves the other gaps, and no conclusion" {
  expect defenders(41).gaps.map(gap => gap?.gain) == [40, none, 30]
  expect defenders(41).conclusion() is none
}

test "on all play, a unit has its play from every situation, and no rank, gap or conclusion" {
  played = [
    [1, 2, 3, 4, 5, 6, 7],
    [1, 2, 4, 5, 6, 7],
    [1, 3, 4, 5, 6, 7],
    [1, 2, 3, 5, 6, 7],
  ].flat_map(caps => attacks(caps, :us, 3, 10) + attacks(caps, :them, 1, 10))
  unit = shown(Sample(played, none), Map(), 2, 1)[0]
  expect unit.standing.players == [:szalai, :kertesz] and unit.standing.tally.ours.goals == 6
  expect unit.standing.rank is none and unit.gaps == [none, none] and unit.conclusion() is none
}

expect shown(Sample([], sheet.even_play), Map(), 2, 1) == []
