import ./fixtures { short_match_possessions }
import ./sheet { even_play }

fn starts(situation: Situation?, marks: [(Player, Mark)]) -> List<Int> {
  chosen = Sample(short_match_possessions(), situation).narrow(Map.of(marks, each => each))
  chosen.possessions.map(each => Int(each.from))
}

test "even play leaves out the spells with an extra player" {
  expect starts(even_play, []) == [0, 41, 78, 90, 120]
  expect starts(Situation { ours: 7, theirs: 6 }, []) == [30]
}

test "all play has every situation, and marks narrow it" {
  expect starts(none, []) == [0, 30, 41, 60, 78, 90, 120]
  expect starts(none, [(:medve, :present)]) == [0, 30]
  expect starts(none, [(:kertesz, :absent)]) == [60]
}

test "every mark has to fit" {
  expect starts(even_play, [(:medve, :present)]) == [0]
  expect starts(even_play, [(:medve, :absent), (:rigo, :present)]) == [41, 78, 90, 120]
  expect starts(even_play, [(:medve, :present), (:gulyas, :present)]) == []
}

test "an excluded player is absent" {
  short = Situation { ours: 6, theirs: 7 }
  expect starts(short, [(:kertesz, :present)]) == []
  expect starts(short, [(:kertesz, :absent)]) == [60]
}

test "even play is listed first, and then our extra player" {
  found = situations_in(short_match_possessions().reversed())
  expect found.map(each => (each.ours, each.theirs)) == [(7, 7), (7, 6), (6, 7)]
}
