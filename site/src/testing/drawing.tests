// Draws choices at random, for the tests that compare the page with the reckoning.
import random { Rng }
import ../choices { Choices }
import ../rules/pairs { Pair }
import ../rules/sheet { Situation }
import ../rules/squad { Player }

pub fn draw_pair(edit rng: Rng) -> Pair {
  two = rng.sample(Player.all, 2)
  Pair { first: two[0], second: two[1] }
}

// The three common situations. Most choices that Stet would generate select no play at all.
pub fn draw_situation(edit rng: Rng) -> Situation {
  (ours, theirs) = [(7, 7), (7, 6), (6, 7)][rng.below(3)]
  Situation { ours, theirs }
}

pub fn draw_choices(edit rng: Rng) -> Choices {
  var chosen = Choices { season: u16(rng.below(65536)) }
  chosen.situation = draw_situation(edit rng)
  chosen.pair = draw_pair(edit rng)
  chosen.minimum = 5 + rng.below(if rng.chance(0.7) { 4 } else { 56 })
  if rng.chance(0.4) { chosen.round = 1 + rng.below(22) }
  count = rng.below(4)
  for player in rng.sample(Player.all, count) {
    chosen.marks[player] = if rng.chance(0.5) { :present } else { :absent }
  }

  chosen
}

pub fn every_pair() -> List<Pair> {
  Player.all.flat_map(first => {
    Player.all.filter(second => second != first).map(second => Pair { first, second })
  })
}
