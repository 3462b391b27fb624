// The lemmas behind the claims in credits.stet.
part of credits

proof fn each_goal_has_one_scorer(attempts: [Attempt]) {
  claim Player.all.sum(player => attempts.count(each => is_goal_by(player, each)))
    == our_goals(attempts)

  if attempts.size > 0 { each_goal_has_one_scorer(attempts[..attempts.size - 1]) }
}

proof fn goals_in_possessions(own: [Possession]) {
  require every each in own { each.side == :us and each.only_attackers_score() }

  claim own
      .flat_map(each => each.shots)
      .count(shot => shot.who != :theirs and shot.outcome == :goal)
    == own.sum(each => each.shots.count(shot => shot.outcome == :goal))

  if own.size > 0 { goals_in_possessions(own[..own.size - 1]) }
}
