import ./fixtures { attacks }
import ./sheet { Situation }
import ../choices { Choices }
import ../invent/season
import ../reckoning { Book }

const wings = Pair { first: :szalai, second: :fodor }

// The opponents score 10 of 100 against both, 30 of 60 and 20 of 40 against one, and 1 of 5 else.
fn player_short() -> Sample {
  played = attacks([1, 2, 3, 4, 5, 7], :them, 10, 100)
    + attacks([1, 2, 3, 4, 5, 6], :them, 30, 60)
    + attacks([1, 3, 4, 5, 6, 7], :them, 20, 40)
    + attacks([1, 3, 4, 5, 6, 8], :them, 1, 5)
    + attacks([1, 2, 3, 4, 5, 6, 7], :them, 9, 9)
  Sample(played, Situation { ours: 6, theirs: 7 })
}

test "each possession of the situation is in its own part" {
  found = Part.all.map(each => wings.tally(player_short(), each).theirs)
  expect found.map(each => (each.goals, each.possessions))
    == [(10, 100), (30, 60), (20, 40), (1, 5)]
}

test "conceding less together is a gain, and each player needs enough possessions alone" {
  // The margins are 196 * sqrt(12 * 92 / 104^3 + 32 * 32 / 64^3), which is 13.7, and the same with
  // 22 * 22 / 44^3, which is 16.0.
  expect wings.verdict(player_short(), 40)
    == Verdict { first: Gap { gain: 40, margin: 14 }, second: Gap { gain: 40, margin: 16 } }
  expect wings.verdict(player_short(), 41) is none
}

test "a partnership in even play has no verdict on all play" {
  play = season.invent(1).flat_map(played => played.possessions)
  pair = Pair { first: :halasz, second: :medve }
  expect pair.verdict(Sample(play, sheet.even_play), 15)?.conclusion() == :partnership
  expect pair.verdict(Sample(play, none), 15) is none
}

// To check one, give `gap` in reckoning.tests the pair's play together and one player's alone.
test "season 1's pairs have these gaps and margins" {
  (ours, theirs, pair, first, second) = each(
    (7, 7, Pair { first: :halasz, second: :medve }, (13, 10), (24, 9)),
    (7, 7, Pair { first: :rigo, second: :lantos }, (-14, 9), (-21, 8)),
    (7, 7, Pair { first: :bodnar, second: :halasz }, (14, 7), (1, 12)),
    (7, 7, Pair { first: :torok, second: :somogyi }, (-13, 12), (-15, 15)),
    (7, 7, Pair { first: :fodor, second: :revesz }, (4, 8), (13, 8)),
    (7, 6, Pair { first: :halasz, second: :medve }, (24, 17), (28, 17)),
    (6, 7, Pair { first: :bodnar, second: :revesz }, (16, 13), (20, 18)),
  )
  play = season.invent(1).flat_map(played => played.possessions)
  expect pair.verdict(Sample(play, Situation { ours, theirs }), 15) == Verdict {
    first: Gap { gain: first.0, margin: first.1 },
    second: Gap { gain: second.0, margin: second.1 },
  }
}

test "the gaps and margins agree with the score sheets, in each kind of play" (
  number: u16,
  pair: Pair,
) {
  set_time_limit(120s)
  book = Book(number)
  play = season.invent(number).flat_map(played => played.possessions)
  for (ours, theirs) in [(7, 7), (7, 6), (6, 7)] {
    chosen = Choices { situation: Situation { ours, theirs }, pair }
    parts = reckoning.four_ways(book.in_situation(chosen), chosen)
    gaps = parts[1..=2].filter_map(alone => reckoning.gap(parts[0], alone, chosen))
    if pair.verdict(Sample(play, chosen.situation), chosen.minimum) is some(found) {
      expect [found.first, found.second].map(each => (each.gain, each.margin)) == gaps
    } else {
      expect gaps.size < 2
    }
  }
}

test "a part's marks pick out just that part" (pair: Pair, wanted: Part, marks: Marks) {
  marked = player_short().narrow(pair.marks_for(wanted, marks))
  expect Tally(marked.possessions)
    == pair.tally(player_short().narrow(pair.other_marks(marks)), wanted)
}
