// The shots that the charts draw.
import ./events { Shot, Side }
import ./sample { Sample }
import ./squad { Player }

// A shot, with the match that it's from and the lineup that we had in the water.
pub data Attempt { round: Int, lineup: List<Player>, shot: Shot }

// This only tells apart the shots of one season.
pub fn Attempt.id(self) -> Text { "{@round}-{@shot.second}" }

pub fn taken_by(side: Side, sample: Sample) -> List<Attempt> {
  spec own = sample.possessions.filter(each => each.side == side)

  // The charts get each of that side's shots once, so they have the goals that the rates count.
  claim result.map(each => each.shot) == own.flat_map(each => each.shots)

  // Each comes with the match and the lineup of its own possession.
  claim every attempt in result {
    any each in own {
      each.shots.has(attempt.shot)
        and each.round == attempt.round
        and each.water.lineup == attempt.lineup
    }
  }

  sample.possessions.filter(each => each.side == side).flat_map(each => {
    each.shots.map(shot => Attempt { round: each.round, lineup: each.water.lineup, shot })
  })
}

// Goals come last, so that they're drawn over the rest.
pub fn in_drawing_order(attempts: [Attempt]) -> List<Attempt> {
  claim is_permutation(result, attempts)
  claim every later in 0..result.size {
    every earlier in 0..later {
      if result[earlier].shot.outcome == :goal { result[later].shot.outcome == :goal }
    }
  }

  attempts.sorted_by(each => each.shot.is_goal())
}
