import ./fixtures { attacks }
import ./possessions { Possession }
import ./sheet { Situation, even_play }

fn ranks(played: [Possession], situation: Situation, minimum: Minimum) -> List<Int?> {
  standings(Sample(played, situation), minimum).map(row => row.rank)
}

fn both_ends(last_cap: Int, ours: (Size, Size), theirs: (Size, Size)) -> List<Possession> {
  caps = [1, 2, 3, 4, 5, 6, last_cap]
  attacks(caps, :us, ours.0, ours.1) + attacks(caps, :them, theirs.0, theirs.1)
}

test "even play is ranked by net rate, and lineups that tie share a rank" {
  played =
    both_ends(7, (5, 10), (5, 10)) + both_ends(8, (3, 10), (1, 10)) + both_ends(9, (4, 20), (0, 10))
  expect ranks(played, even_play, 10) == [3, 1, 1]
}

test "rounding doesn't put the worse net rate ahead" {
  // The first is 13.46 - 19.64 = -6.18, and the second is 6.67 - 13.33 = -6.67.
  played = both_ends(7, (7, 52), (11, 56)) + both_ends(8, (1, 15), (2, 15))
  expect ranks(played, even_play, 15) == [1, 2]
}

test "rounding doesn't part two lineups that have exactly the same net rate" {
  // The first is 12.5 - 0, and the second is 25 - 12.5.
  played = both_ends(7, (2, 16), (0, 15)) + both_ends(8, (4, 16), (2, 16))
  expect ranks(played, even_play, 15) == [1, 1]
}

test "a lineup that's one possession short at either end is unranked, and pushes nobody down" {
  played =
    both_ends(7, (9, 9), (0, 30)) + both_ends(8, (30, 30), (0, 9)) + both_ends(9, (0, 10), (9, 10))
  expect ranks(played, even_play, 10) == [none, none, 1]
}

test "goals with an extra player don't lift a lineup in even play" {
  played = both_ends(7, (1, 10), (1, 10))
    + both_ends(8, (2, 10), (1, 10))
    + attacks([1, 2, 3, 4, 5, 6, 7], :us, 10, 10, opponents: 6)
    + attacks([1, 2, 3, 4, 5, 6, 8], :us, 2, 10, opponents: 6)
  expect ranks(played, even_play, 10) == [2, 1]
  expect ranks(played, Situation { ours: 7, theirs: 6 }, 10) == [1, 2]
}

test "on all play, a lineup has its play from every situation, and no rank" {
  played = both_ends(7, (1, 10), (1, 10))
    + both_ends(8, (2, 10), (1, 10))
    + attacks([1, 2, 3, 4, 5, 6, 7], :us, 10, 10, opponents: 6)
  rows = standings(Sample(played, none), 1)
  expect rows.map(row => (row.tally.ours.goals, row.tally.ours.possessions)) == [(11, 20), (2, 10)]
  expect rows.map(row => row.rank) == [none, none]
}

test "on all play, a lineup's marks leave out the larger lineups that have its players" {
  played = attacks([1, 2, 3, 4, 5], :them, 1, 2)
    + attacks([1, 2, 3, 4, 5, 6], :them, 1, 3)
    + attacks([1, 2, 3, 4, 5, 6, 7], :them, 1, 4)
  all = Sample(played, none)
  expect standings(all, 1).map(row => all.narrow(marks_for(row.players, none)).possessions.size)
    == [2, 3, 4]
}

test "a player short, the lineup that concedes least is first" {
  played = attacks([1, 2, 3, 4, 5, 6], :them, 6, 10) + attacks([1, 2, 3, 4, 5, 7], :them, 4, 10)
  expect ranks(played, Situation { ours: 6, theirs: 7 }, 10) == [2, 1]
}

expect ranks([], even_play, 1) == []
