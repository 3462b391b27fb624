import ./fixtures { attacks }
import ./sheet { Situation }

const wings = Pair { first: :szalai, second: :fodor }

// The opponents score 10 of 100 against both, 30 of 60 and 20 of 40 against one, and 1 of 5 else.
fn player_short() -> Sample {
  played = attacks([1, 2, 3, 4, 5, 7], :them, 10, 100)
    + attacks([1, 2, 3, 4, 5, 6], :them, 30, 60)
    + attacks([1, 3, 4, 5, 6, 7], :them, 20, 40)
    + attacks([1, 3, 4, 5, 6, 8], :them, 1, 5)
    + attacks([1, 2, 3, 4, 5, 6, 7], :them, 9, 9)
  Sample(played, Situation { ours: 6, theirs: 7 })
}

test "each possession of the situation is in its own part" {
  found = Part.all.map(each => wings.tally(player_short(), each).theirs)
  expect found.map(each => (each.goals, each.possessions))
    == [(10, 100), (30, 60), (20, 40), (1, 5)]
}

test "conceding less together is a gain" {
  // The margin is 196 * sqrt(12 * 92 / 104^3 + 52 * 52 / 104^3), which is 11.4.
  expect wings.verdict(player_short(), 100) == Verdict { gain: 40, margin: 11 }
  expect wings.verdict(player_short(), 101) is none
}

test "a part's marks pick out just that part" (pair: Pair, wanted: Part, marks: Marks) {
  marked = player_short().narrow(pair.marks_for(wanted, marks))
  expect Tally(marked.possessions)
    == pair.tally(player_short().narrow(pair.other_marks(marks)), wanted)
}
