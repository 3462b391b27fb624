// Compares two players together, each without the other, and both resting.
import ./gaps { Conclusion, Gap, conclude, gap }
import ./measure { Minimum, can_judge }
import ./possessions { Possession }
import ./proofs/lists
import ./sample { Mark, Marks, Sample, fits, is_one_situation }
import ./sheet { Situation }
import ./squad { Player }
import ./tally { Tally }

part proofs/pairs

pub data Pair { first: Player, second: Player } where first != second

pub table Part | has_first: Bool | has_second: Bool {
  together     | true            | true
  first_alone  | true            | false
  second_alone | false           | true
  neither      | false           | false
}

// The gaps to the first player alone, and to the second.
pub data Verdict { first: Gap, second: Gap }

pub fn Pair.part_of(self, possession: Possession) -> Part {
  claim result.has_first == possession.water.lineup.has(@first)
  claim result.has_second == possession.water.lineup.has(@second)

  match (possession.has(@first), possession.has(@second)) {
    (true, true) => :together
    (true, false) => :first_alone
    (false, true) => :second_alone
    (false, false) => :neither
  }
}

spec fn Pair.is_in(self, wanted: Part, lineup: [Player]) -> Bool {
  lineup.has(@first) == wanted.has_first and lineup.has(@second) == wanted.has_second
}

pub fn Pair.tally(self, sample: Sample, wanted: Part) -> Tally {
  claim result == Tally(sample.possessions.filter(each => @is_in(wanted, each.water.lineup)))

  Tally(sample.possessions.filter(each => @part_of(each) == wanted))
}

// The four parts share out every second, and count none twice.
pub proof fn parts_add_up(pair: Pair, sample: Sample) {
  claim pair.tally(sample, :together).seconds
      + pair.tally(sample, :first_alone).seconds
      + pair.tally(sample, :second_alone).seconds
      + pair.tally(sample, :neither).seconds
    == Tally(sample.possessions).seconds

  seconds_add_up(pair, sample.possessions)
}

// A mark on either of the pair would empty two of the parts, so a comparison leaves those out.
pub fn Pair.other_marks(self, take marks: Marks) -> Marks {
  claim every player: Player {
    result.get(player)
      == if player == @first or player == @second { none } else { (old marks).get(player) }
  }

  marks.retain((player, _) => player != @first and player != @second)
  marks
}

// The marks that pick out one part.
pub fn Pair.marks_for(self, wanted: Part, take marks: Marks) -> Marks {
  claim result.get(@first) == if wanted.has_first { Mark.present } else { Mark.absent }
  claim result.get(@second) == if wanted.has_second { Mark.present } else { Mark.absent }
  claim every player: Player {
    player == @first or player == @second or result.get(player) == (old marks).get(player)
  }

  marks[@first] = if wanted.has_first { :present } else { :absent }
  marks[@second] = if wanted.has_second { :present } else { :absent }
  marks
}

// Whether a lineup is in one part, and fits the marks on the other players.
spec fn Pair.is_wanted(self, wanted: Part, marks: Marks, lineup: [Player]) -> Bool {
  @is_in(wanted, lineup) and every player, mark in marks {
    player == @first or player == @second or lineup.has(player) == (mark == :present)
  }
}

spec fn Pair.play_in(self, wanted: Part, marks: Marks, all: [Possession]) -> [Possession] {
  opaque
  all.filter(each => @is_wanted(wanted, marks, each.water.lineup))
}

// A part's row adds up the very play that a click on it selects.
pub proof fn marks_pick_out_part(pair: Pair, wanted: Part, sample: Sample, marks: Marks) {
  spec play = pair.play_in(wanted, marks, sample.possessions)
  claim identical(sample.narrow(pair.marks_for(wanted, marks)).possessions, play)
  claim pair.tally(sample.narrow(pair.other_marks(marks)), wanted) == Tally(play)

  marked_play(pair, wanted, marks, pair.marks_for(wanted, marks), sample.possessions)
  narrowed_play(pair, wanted, marks, pair.other_marks(marks), sample.possessions)
}

// It's none on all play, or if the two have played too little together, or either too little alone.
pub fn Pair.verdict(self, sample: Sample, minimum: Minimum) -> Verdict? {
  spec both = @tally(sample, :together)
  claim (result is not none) == every each: Part {
    each == :neither or can_judge(sample.situation, @tally(sample, each), minimum)
  }

  claim if result is some(found) {
    gap(sample.situation, both, @tally(sample, :first_alone), minimum) == found.first
      and gap(sample.situation, both, @tally(sample, :second_alone), minimum) == found.second
  }

  // No pair is judged on play that mixes situations.
  claim result is none or (sample.situation is not none and is_one_situation(sample.possessions))

  together = @tally(sample, :together)
  Verdict {
    first: try gap(sample.situation, together, @tally(sample, :first_alone), minimum),
    second: try gap(sample.situation, together, @tally(sample, :second_alone), minimum),
  }
}

pub fn Verdict.conclusion(self) -> Conclusion {
  spec gaps = [@first, @second]
  claim (result == :partnership) == every each in gaps { each.gain > max(each.margin, 0) }
  claim (result == :clash) == every each in gaps { -each.gain > max(each.margin, 0) }
  claim (result == :neither) == (@first.gain * @second.gain <= 0)

  conclude([@first, @second])
}

// Swapping the two players swaps the gaps, and never changes the conclusion.
pub proof fn swapping_swaps_the_gaps(pair: Pair, swapped: Pair, sample: Sample, minimum: Minimum) {
  require swapped.first == pair.second and swapped.second == pair.first
  claim if pair.verdict(sample, minimum) returns one
      and swapped.verdict(sample, minimum) returns other {
    one?.first == other?.second
      and one?.second == other?.first
      and one?.conclusion() == other?.conclusion()
  }

  same_part(pair, :together, swapped, :together, sample)
  same_part(pair, :first_alone, swapped, :second_alone, sample)
  same_part(pair, :second_alone, swapped, :first_alone, sample)
}

// A coach is never told to keep two together when the team did as well with one of them alone, or
// to part them when it did as badly. The rates are compared exactly here, before any rounding.
pub proof fn no_row_contradicts_a_clear_verdict(
  pair: Pair,
  sample: Sample,
  situation: Situation,
  minimum: Minimum,
  alone: Part,
) {
  require sample.situation == situation and alone.has_first != alone.has_second

  spec rule = measure.for_situation(situation)
  spec (both, one) = (pair.tally(sample, :together), pair.tally(sample, alone))
  claim if pair.verdict(sample, minimum) returns some(found) {
    match found.conclusion() {
      :partnership => not rule.is_no_worse(one, both)
      :clash => not rule.is_no_worse(both, one)
      else => true
    }
  }

  // If a player did no worse alone, rounding can't open a gap in the pair's favor.
  if rule.is_no_worse(one, both) { measure.merit_keeps_exact_order(rule, one, both, minimum) }

  // The same goes for a clash, the other way around.
  if rule.is_no_worse(both, one) { measure.merit_keeps_exact_order(rule, both, one, minimum) }
}

// How every pair did together, under the marks on the other players. Each is there in both orders.
pub fn all_together(sample: Sample, marks: Marks) -> Map<Pair, Tally> {
  // Each has the figures of that pair's Together row, which marks_pick_out_part ties to this play.
  claim every pair: Pair {
    result.get(pair) == Tally(pair.play_in(:together, marks, sample.possessions))
  }

  var totals = Map<Pair, Tally>()
  for index, first in Player.all {
    for done, second in Player.all[..index] {
      invariant every pair, total in totals {
        total == Tally(pair.play_in(:together, marks, sample.possessions))
      }

      invariant every pair: Pair {
        (low, high) =
          (min(Int(pair.first), Int(pair.second)), max(Int(pair.first), Int(pair.second)))
        if high < index or (high == index and low < done) { totals.has(pair) }
      }

      (pair, swapped) = (Pair { first, second }, Pair { first: second, second: first })
      marked = pair.marks_for(:together, copy marks)
      proof marked_play(pair, :together, marks, marked, sample.possessions)
      proof together_has_no_order(pair, swapped, marks, sample.possessions)
      total = Tally(sample.narrow(marked).possessions)
      totals[pair] = total
      totals[swapped] = total
    }
  }

  totals
}
