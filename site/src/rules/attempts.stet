// The shots that the charts draw.
import ./events { Shot, Side }
import ./sample { Sample }
import ./squad { Player }

// A shot, with the match that it's from and the lineup that we had in the water.
pub data Attempt { round: Int, lineup: List<Player>, shot: Shot }

pub fn Attempt.id(self) -> Text { "{@round}-{@shot.second}" }

pub fn taken_by(side: Side, sample: Sample) -> List<Attempt> {
  sample.possessions.filter(each => each.side == side).flat_map(each => {
    each.shots.map(shot => Attempt { round: each.round, lineup: each.water.lineup, shot })
  })
}

// Goals come last, so that they're drawn over the rest.
pub fn in_drawing_order(attempts: [Attempt]) -> List<Attempt> {
  attempts.sorted_by(each => each.shot.is_goal())
}
