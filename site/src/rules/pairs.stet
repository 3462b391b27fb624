// Compares two players together, each without the other, and both resting.
import ./measure { Minimum }
import ./possessions { Possession }
import ./sample { Marks, Sample }
import ./squad { Player }
import ./tally { Tally }

pub data Pair { first: Player, second: Player } where first != second

pub table Part | has_first: Bool | has_second: Bool {
  together     | true            | true
  first_alone  | true            | false
  second_alone | false           | true
  neither      | false           | false
}

// `gain` is how much better the team does with both than with just one, per 100 possessions.
pub data Verdict { gain: Int, margin: Int }

pub fn Pair.part_of(self, possession: Possession) -> Part {
  claim result.has_first == possession.water.lineup.has(@first)
  claim result.has_second == possession.water.lineup.has(@second)

  match (possession.has(@first), possession.has(@second)) {
    (true, true) => :together
    (true, false) => :first_alone
    (false, true) => :second_alone
    (false, false) => :neither
  }
}

pub fn Pair.tally(self, sample: Sample, wanted: Part) -> Tally {
  Tally(sample.possessions.filter(each => @part_of(each) == wanted))
}

// The four parts share out every second, and count none twice.
pub proof fn parts_add_up(pair: Pair, sample: Sample) {
  claim pair.tally(sample, :together).seconds
      + pair.tally(sample, :first_alone).seconds
      + pair.tally(sample, :second_alone).seconds
      + pair.tally(sample, :neither).seconds
    == Tally(sample.possessions).seconds

  seconds_add_up(pair, sample.possessions)
}

spec fn seconds_in(pair: Pair, all: [Possession], wanted: Part) -> Int {
  all.filter(each => pair.part_of(each) == wanted).sum(each => each.seconds())
}

proof fn seconds_add_up(pair: Pair, all: [Possession]) {
  claim seconds_in(pair, all, :together)
      + seconds_in(pair, all, :first_alone)
      + seconds_in(pair, all, :second_alone)
      + seconds_in(pair, all, :neither)
    == all.sum(each => each.seconds())

  if all.size > 0 { seconds_add_up(pair, all[..all.size - 1]) }
}

// A mark on either of the pair would empty two of the parts, so a comparison leaves those out.
pub fn Pair.other_marks(self, take marks: Marks) -> Marks {
  marks.retain((player, _) => player != @first and player != @second)
  marks
}

// The marks that pick out one part.
pub fn Pair.marks_for(self, wanted: Part, take marks: Marks) -> Marks {
  marks[@first] = if wanted.has_first { :present } else { :absent }
  marks[@second] = if wanted.has_second { :present } else { :absent }
  marks
}

// Choosing a player who is already the other half of the pair swaps the two.
pub fn Pair.with_first(self, player: Player) -> Pair {
  Pair { first: player, second: if player == @second { @first } else { @second } }
}

pub fn Pair.with_second(self, player: Player) -> Pair {
  Pair { first: if player == @first { @second } else { @first }, second: player }
}

// It's none if the two have played too little together, or too little apart.
pub fn Pair.verdict(self, sample: Sample, minimum: Minimum) -> Verdict? {
  judged_by = measure.for_situation(sample.situation)
  together = @tally(sample, :together)
  apart = Tally(sample.possessions.filter(each => each.has(@first) != each.has(@second)))
  gain = try judged_by.gain(together, apart, minimum)
  margin = judged_by.margin(together).hypot(judged_by.margin(apart))
  Verdict { gain, margin: try margin.round().to_int() }
}

pub fn Verdict.is_beyond_luck(self) -> Bool { @gain.abs() > @margin }

// How every pair did together, under the marks on the other players. Each is there in both orders.
pub fn all_together(sample: Sample, marks: Marks) -> Map<Pair, Tally> {
  var totals = Map<Pair, Tally>()
  for index, first in Player.all {
    for second in Player.all[..index] {
      pair = Pair { first, second }
      total = Tally(sample.narrow(pair.marks_for(:together, copy marks)).possessions)
      totals[pair] = total
      totals[Pair { first: second, second: first }] = total
    }
  }

  totals
}
