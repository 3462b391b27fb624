// Who scored the shots that the charts draw, and who saved them.
import ./attempts { Attempt, taken_by }
import ./possessions { Possession }
import ./sample { Sample }
import ./squad { Player }
import ./tally { Tally }

part proofs/credits

// How often one of our players scored from his shots, or saved those on his goal.
pub data Credit { key player: Player, made: Int, out_of: Int }

// The most goals or saves come first, then the fewest shots, then the lower cap.
spec fn are_in_order(first: Credit, second: Credit) -> Bool {
  if first.made != second.made { return first.made > second.made }
  if first.out_of != second.out_of { return first.out_of < second.out_of }
  first.player.cap <= second.player.cap
}

spec fn is_goal_by(player: Player, attempt: Attempt) -> Bool {
  attempt.shot.who == :ours(player) and attempt.shot.outcome == :goal
}

spec fn our_goals(attempts: [Attempt]) -> Int {
  attempts.count(each => each.shot.who != :theirs and each.shot.outcome == :goal)
}

pub fn scorers(attempts: [Attempt]) -> List<Credit> {
  // Everyone who took a shot is listed, with his own goals and shots, and nobody else is.
  claim every attempt in attempts {
    if attempt.shot.who is :ours(player) { result.any(credit => credit.player == player) }
  }

  claim every credit in result {
    credit.made == attempts.count(each => is_goal_by(credit.player, each))
      and credit.out_of == attempts.count(each => each.shot.who == :ours(credit.player))
      and credit.out_of > 0
  }

  // No goal of ours is left out, or credited twice.
  claim result.sum(credit => credit.made) == our_goals(attempts)
  claim every later in 1..result.size { are_in_order(result[later - 1], result[later]) }

  credits = Player.all.map(player => shooting_of(player, attempts))
  proof each_goal_has_one_scorer(attempts)
  prove credits.sum(credit => credit.made) == our_goals(attempts)
  prove every attempt in attempts {
    if attempt.shot.who is :ours(player) {
      credits[Int(player)].player == player and credits[Int(player)].out_of > 0
    }
  }

  best_first(credits)
}

fn shooting_of(player: Player, attempts: [Attempt]) -> Credit {
  claim result.player == player
  claim result.made == attempts.count(each => is_goal_by(player, each))
  claim result.out_of == attempts.count(each => each.shot.who == :ours(player))
  claim 0 <= result.made <= result.out_of

  own = attempts.filter(each => each.shot.who == :ours(player))
  Credit { player, made: own.count(each => each.shot.is_goal()), out_of: own.size }
}

// Under any marks, the scorers have all the goals that the rates count, so long as only attackers
// score.
pub proof fn the_scorers_have_every_goal(play: Sample, total: Tally) {
  require total.is_total_of(play.possessions)
  require every each in play.possessions { each.only_attackers_score() }

  claim if taken_by(:us, play) returns attempts and scorers(attempts) returns credits {
    credits.sum(credit => credit.made) == total.ours.goals
  }

  goals_in_possessions(play.possessions.filter(each => each.side == :us))
  if taken_by(:us, play) returns attempts {
    prove our_goals(attempts) == attempts
      .map(each => each.shot)
      .count(shot => shot.who != :theirs and shot.outcome == :goal)
  }
}

pub fn savers(attempts: [Attempt]) -> List<Credit> {
  best_first(Player.all.filter(player => player.role == :keeper).map(player => {
    faced = attempts.filter(each => each.lineup.has(player) and each.shot.is_on_target())
    Credit { player, made: faced.count(each => not each.shot.is_goal()), out_of: faced.size }
  }))
}

fn best_first(credits: [Credit]) -> List<Credit> {
  claim every credit in credits {
    credit.out_of <= 0 or result.any(each => each.player == credit.player)
  }

  claim every credit in result { credits.has(credit) and credit.out_of > 0 }
  claim result.sum(each => each.made)
    == credits.sum(each => if each.out_of > 0 { each.made } else { 0 })
  claim every later in 1..result.size { are_in_order(result[later - 1], result[later]) }

  credits
    .filter(each => each.out_of > 0)
    .sorted_by(each => (-each.made, each.out_of, each.player.cap))
}
