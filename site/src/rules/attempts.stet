// The shots that the charts draw.
import ./events { Shot, Side }
import ./possessions { Possession }
import ./sample { Sample }
import ./squad { Player }
import ./tally { Tally }

part proofs/attempts

// A shot, with the match that it's from and the lineup that we had in the water.
pub data Attempt { round: Int, lineup: List<Player>, shot: Shot }

// This only tells apart the shots of one season.
pub fn Attempt.id(self) -> Text { "{@round}-{@shot.second}" }

pub fn taken_by(side: Side, sample: Sample) -> List<Attempt> {
  spec own = sample.possessions.filter(each => each.side == side)

  // The charts get each of that side's shots once, so they have the goals that the rates count.
  claim result.map(each => each.shot) == own.flat_map(each => each.shots)

  // Each comes with the match and the lineup of its own possession.
  claim every attempt in result {
    any each in own {
      each.shots.has(attempt.shot)
        and each.round == attempt.round
        and each.water.lineup == attempt.lineup
    }
  }

  sample.possessions.filter(each => each.side == side).flat_map(each => {
    each.shots.map(shot => Attempt { round: each.round, lineup: each.water.lineup, shot })
  })
}

// Goals come last, so that they're drawn over the rest.
pub fn in_drawing_order(attempts: [Attempt]) -> List<Attempt> {
  claim is_permutation(result, attempts)
  claim every later in 0..result.size {
    every earlier in 0..later {
      if result[earlier].shot.outcome == :goal { result[later].shot.outcome == :goal }
    }
  }

  attempts.sorted_by(each => each.shot.is_goal())
}

// How often one of our players scored from his shots, or saved those on his goal.
pub data Credit { key player: Player, made: Int, out_of: Int }

// The most goals or saves come first, then the fewest shots, then the lower cap.
spec fn are_in_order(first: Credit, second: Credit) -> Bool {
  if first.made != second.made { return first.made > second.made }
  if first.out_of != second.out_of { return first.out_of < second.out_of }
  first.player.cap <= second.player.cap
}

spec fn is_goal_by(player: Player, attempt: Attempt) -> Bool {
  attempt.shot.who == :ours(player) and attempt.shot.outcome == :goal
}

spec fn our_goals(attempts: [Attempt]) -> Int {
  attempts.count(each => each.shot.who != :theirs and each.shot.outcome == :goal)
}

pub fn scorers(attempts: [Attempt]) -> List<Credit> {
  // Everyone who took a shot is listed, with his own goals and shots, and nobody else is.
  claim every attempt in attempts {
    if attempt.shot.who is :ours(player) { result.any(credit => credit.player == player) }
  }

  claim every credit in result {
    credit.made == attempts.count(each => is_goal_by(credit.player, each))
      and credit.out_of == attempts.count(each => each.shot.who == :ours(credit.player))
      and credit.out_of > 0
  }

  // No goal of ours is left out, or credited twice.
  claim result.sum(credit => credit.made) == our_goals(attempts)
  claim every later in 1..result.size { are_in_order(result[later - 1], result[later]) }

  credits = Player.all.map(player => shooting_of(player, attempts))
  proof each_goal_has_one_scorer(attempts)
  prove credits.sum(credit => credit.made) == our_goals(attempts)
  prove every attempt in attempts {
    if attempt.shot.who is :ours(player) {
      credits[Int(player)].player == player and credits[Int(player)].out_of > 0
    }
  }

  best_first(credits)
}

fn shooting_of(player: Player, attempts: [Attempt]) -> Credit {
  claim result.player == player
  claim result.made == attempts.count(each => is_goal_by(player, each))
  claim result.out_of == attempts.count(each => each.shot.who == :ours(player))
  claim 0 <= result.made <= result.out_of

  own = attempts.filter(each => each.shot.who == :ours(player))
  Credit { player, made: own.count(each => each.shot.is_goal()), out_of: own.size }
}

// Under any marks, the scorers have all the goals that the rates count, so long as each was scored
// by the side that had the ball.
pub proof fn the_scorers_have_every_goal(play: Sample, total: Tally) {
  require total.is_total_of(play.possessions)
  require every each in play.possessions {
    every shot in each.shots { shot.outcome != :goal or shot.who.side() == each.side }
  }

  claim if taken_by(:us, play) returns attempts and scorers(attempts) returns credits {
    credits.sum(credit => credit.made) == total.ours.goals
  }

  goals_in_possessions(play.possessions.filter(each => each.side == :us))
  if taken_by(:us, play) returns attempts {
    prove our_goals(attempts) == attempts
      .map(each => each.shot)
      .count(shot => shot.who != :theirs and shot.outcome == :goal)
  }
}

pub fn savers(attempts: [Attempt]) -> List<Credit> {
  best_first(Player.all.filter(player => player.role == :keeper).map(player => {
    faced = attempts.filter(each => each.lineup.has(player) and each.shot.is_on_target())
    Credit { player, made: faced.count(each => not each.shot.is_goal()), out_of: faced.size }
  }))
}

fn best_first(credits: [Credit]) -> List<Credit> {
  claim every credit in credits {
    credit.out_of <= 0 or result.any(each => each.player == credit.player)
  }

  claim every credit in result { credits.has(credit) and credit.out_of > 0 }
  claim result.sum(each => each.made)
    == credits.sum(each => if each.out_of > 0 { each.made } else { 0 })
  claim every later in 1..result.size { are_in_order(result[later - 1], result[later]) }

  credits
    .filter(each => each.out_of > 0)
    .sorted_by(each => (-each.made, each.out_of, each.player.cap))
}
