// Whether the selected play is enough to go by, and how its rates compare with the team's.
import ./measure { Ends, Measure, Minimum }
import ./sheet { Situation }
import ./tally { Tally }

// Uneven play is judged at one end, but the rates show both. `too_few_short_handed` is for when
// only the other end, where the side that's a player short attacks, has too few possessions.
pub type Warning = no_play | too_few | too_few_short_handed

pub fn warning(situation: Situation?, total: Tally, minimum: Minimum) -> Warning? {
  spec ours = total.ours.possessions
  spec theirs = total.theirs.possessions
  spec ends = measure.ends_shown(situation)
  claim (result == :no_play) == (ours == 0 and theirs == 0)
  claim (result is some(:no_play | :too_few))
    == ((ends != :defense and ours < minimum) or (ends != :attack and theirs < minimum))

  // No rate comes from too few possessions without a warning, and enough of both never has one.
  claim if 0 < ours < minimum or 0 < theirs < minimum { result is not none }
  claim if ours >= minimum and theirs >= minimum { result is none }

  if total.ours.possessions == 0 and total.theirs.possessions == 0 { return :no_play }
  if measure.ends_shown(situation).possessions(total) < minimum { return :too_few }
  if 0 < Ends.both.possessions(total) < minimum { return :too_few_short_handed }
  none
}

// How much better one `figure` of some play is than the team's. `own` is part of the team's play.
pub fn against_team(
  situation: Situation?,
  figure: Measure,
  own: Tally,
  team: Tally,
  minimum: Minimum,
) -> Int? {
  // Mixed play is never compared, nor is a figure with too few possessions behind it. Nor is any
  // figure, if there are too few at an end that the situation is judged by.
  claim if result is not none {
    situation is some(count)
      and (own.ours.possessions >= minimum or (count.ours < count.theirs and figure == :conceding))
      and (own.theirs.possessions >= minimum or (count.ours > count.theirs and figure == :scoring))
  }

  // Any other figure is compared as a pair's is.
  claim if measure.can_judge(situation, own, minimum) { result == figure.gain(own, team, minimum) }

  // Beside a warning, the only comparison is of the figure that uneven play is judged by.
  claim if result is not none and warning(situation, own, minimum) is some(found) {
    found == :too_few_short_handed
      and situation is some(count)
      and figure == measure.for_situation(count)
  }

  if situation is none or warning(situation, own, minimum) is some(:no_play | :too_few) {
    return none
  }

  figure.gain(own, team, minimum)
}
