// The shots that the charts draw.
import ./events { Shot, Side }
import ./sample { Sample }
import ./squad { Player }

// A shot, with the match that it's from and the lineup that we had in the water.
pub data Attempt { round: Int, lineup: List<Player>, shot: Shot }

// This only tells apart the shots of one season.
pub fn Attempt.id(self) -> Text { "{@round}-{@shot.second}" }

pub fn taken_by(side: Side, sample: Sample) -> List<Attempt> {
  spec own = sample.possessions.filter(each => each.side == side)

  // The charts get each of that side's shots once, so they have the goals that the rates count.
  claim result.map(each => each.shot) == own.flat_map(each => each.shots)

  // Each comes with the match and the lineup of its own possession.
  claim every attempt in result {
    any each in own {
      each.shots.has(attempt.shot)
        and each.round == attempt.round
        and each.water.lineup == attempt.lineup
    }
  }

  sample.possessions.filter(each => each.side == side).flat_map(each => {
    each.shots.map(shot => Attempt { round: each.round, lineup: each.water.lineup, shot })
  })
}

// Goals come last, so that they're drawn over the rest.
pub fn in_drawing_order(attempts: [Attempt]) -> List<Attempt> {
  claim is_permutation(result, attempts)
  claim every later in 0..result.size {
    every earlier in 0..later {
      if result[earlier].shot.outcome == :goal { result[later].shot.outcome == :goal }
    }
  }

  attempts.sorted_by(each => each.shot.is_goal())
}

// How often one of our players scored from his shots, or saved those on his goal.
pub data Credit { key player: Player, made: Int, out_of: Int }

// Everyone who took a shot. The most goals come first, then the fewest shots, then the lower cap.
pub fn scorers(attempts: [Attempt]) -> List<Credit> {
  best_first(Player.all.map(player => {
    own = attempts.filter(each => each.shot.who == :ours(player))
    Credit { player, made: own.count(each => each.shot.is_goal()), out_of: own.size }
  }))
}

pub fn savers(attempts: [Attempt]) -> List<Credit> {
  best_first(Player.all.filter(player => player.role == :keeper).map(player => {
    faced = attempts.filter(each => each.lineup.has(player) and each.shot.is_on_target())
    Credit { player, made: faced.count(each => not each.shot.is_goal()), out_of: faced.size }
  }))
}

fn best_first(credits: [Credit]) -> List<Credit> {
  credits.filter(each => each.out_of > 0).sorted_by(each => (-each.made, each.out_of, each.player.cap))
}
