// The lemmas behind the claims in all_play.stet.
part of all_play

spec fn on_tab(all: [Possession], tab: Situation?, marks: Marks) -> [Possession] {
  all.filter(each => is_in(each, tab)).filter(each => fits(each.water.lineup, marks))
}

spec fn goals_for(side: Side, play: Possession) -> Int {
  if play.side == side { play.shots.count(shot => shot.outcome == :goal) } else { 0 }
}

spec fn shots_for(side: Side, play: Possession) -> Int {
  if play.side == side { play.shots.size } else { 0 }
}

spec fn are_sums(
  all: [Possession],
  tab: Situation?,
  marks: Marks,
  total: Tally,
  side: Side,
) -> Bool {
  play = on_tab(all, tab, marks)
  total.seconds == play.sum(each => each.to - each.from)
    and total.attack(side).goals == play.sum(each => goals_for(side, each))
    and total.attack(side).possessions == play.sum(each => Int(each.side == side))
    and shots_of(side, selected(all, tab, marks)).size == play.sum(each => shots_for(side, each))
}

proof fn figures_are_sums(
  all: [Possession],
  tab: Situation?,
  marks: Marks,
  total: Tally,
  side: Side,
) {
  require total.is_total_of(selected(all, tab, marks).possessions)
  claim are_sums(all, tab, marks, total, side)

  own_sums(on_tab(all, tab, marks), side)
}

proof fn own_sums(all: [Possession], side: Side) {
  spec own = all.filter(each => each.side == side)
  claim own.sum(each => each.shots.count(shot => shot.outcome == :goal))
    == all.sum(each => goals_for(side, each))
  claim all.count(each => each.side == side) == all.sum(each => Int(each.side == side))
  claim own.flat_map(each => each.shots).size == all.sum(each => shots_for(side, each))

  if all.size > 0 { own_sums(all[..all.size - 1], side) }
}

// Any figure that's a sum over possessions is shared out among the tabs.
proof fn shared_out(
  all: [Possession],
  marks: Marks,
  tabs: [Situation],
  term: fn(Possession) -> Int,
  figure: fn(Situation) -> Int,
) {
  require tabs.all_distinct(tab => tab) and every each in all { tabs.has(each.situation()) }
  require every tab in tabs { figure(tab) == on_tab(all, tab, marks).sum(term) }
  claim on_tab(all, none, marks).sum(term) == tabs.sum(figure)

  // Each possession counts on just one tab, so the sum can be taken tab by tab.
  prove every each in all {
    share(each, none, marks, term(each)) == tabs.sum(tab => share(each, tab, marks, term(each)))
  } by {
    one_share(each, tabs, marks, term(each))
  }

  sum_by_rows_or_columns(
    tabs,
    all,
    (tab, each) => share(each, tab, marks, term(each)),
    figure,
    each => share(each, none, marks, term(each)),
  )
}

spec fn share(play: Possession, tab: Situation?, marks: Marks, amount: Int) -> Int {
  if is_in(play, tab) and fits(play.water.lineup, marks) { amount } else { 0 }
}

proof fn one_share(play: Possession, tabs: [Situation], marks: Marks, amount: Int) {
  require tabs.all_distinct(tab => tab)
  claim tabs.sum(tab => share(play, tab, marks, amount))
    == if tabs.has(play.situation()) { share(play, none, marks, amount) } else { 0 }

  if tabs.size > 0 { one_share(play, tabs[..tabs.size - 1], marks, amount) }
}

spec fn is_goal_for(side: Side, shot: Shot) -> Bool {
  shot.outcome == :goal and shot.who.side() == side
}

proof fn own_goals(play: Possession, shots: [Shot], side: Side) {
  require play.shots == shots.filter(shot => play.covers(shot.second))
  require play.only_attackers_score()
  claim goals_for(side, play)
    == shots.count(shot => play.covers(shot.second) and is_goal_for(side, shot))
}

spec fn covering(play: [Possession], second: Int) -> Int {
  opaque
  play.count(each => each.covers(second))
}

// Each goal is in just one possession.
proof fn goals_are_shared_out(play: [Possession], shots: [Shot], side: Side) {
  require every second in 0..match_seconds { covering(play, second) == 1 }
  claim play.sum(each => shots.count(shot => each.covers(shot.second) and is_goal_for(side, shot)))
    == shots.count(shot => is_goal_for(side, shot))

  if shots.size > 0 {
    goals_are_shared_out(play, shots[..shots.size - 1], side)
    one_more_shot(play, shots, side)
  }
}

proof fn one_more_shot(play: [Possession], shots: [Shot], side: Side) {
  require shots.size > 0

  spec (earlier, last) = (shots[..shots.size - 1], shots[shots.size - 1])
  claim play.sum(each => shots.count(shot => each.covers(shot.second) and is_goal_for(side, shot)))
    == play.sum(each => earlier.count(shot => each.covers(shot.second) and is_goal_for(side, shot)))
      + if is_goal_for(side, last) { covering(play, last.second) } else { 0 }

  if play.size > 0 { one_more_shot(play[..play.size - 1], shots, side) }
}
