// How all play fits with the other tabs, and with the score sheet.
import ./events { Shot, Side, match_seconds }
import ./possessions { Possession, rebuild }
import ./sample { Marks, Sample, fits, is_in, situations_in }
import ./sheet { Sheet, Situation }
import ./tally { Tally }

part proofs/all_play

spec fn selected(all: [Possession], tab: Situation?, marks: Marks) -> Sample {
  Sample(all, tab).narrow(marks)
}

// These are the shots that attempts.taken_by claims to give the charts.
spec fn shots_of(side: Side, play: Sample) -> [Shot] {
  play.possessions.filter(each => each.side == side).flat_map(each => each.shots)
}

// Under any marks, all play's time, goals, possessions and shots are the sums of the other tabs'.
// `total` gives each tab's figures, as Tally.new does unless a sum overflows.
pub proof fn the_tabs_add_up(
  all: [Possession],
  marks: Marks,
  total: fn(Situation?) -> Tally,
  side: Side,
) {
  spec tabs = situations_in(all)

  require total(none).is_total_of(selected(all, none, marks).possessions)
  require every tab in tabs {
    total(tab).is_total_of(selected(all, tab, marks).possessions)
  }

  claim total(none).seconds == tabs.sum(tab => total(tab).seconds)
  claim total(none).attack(side).goals == tabs.sum(tab => total(tab).attack(side).goals)
  claim total(none).attack(side).possessions == tabs.sum(tab => total(tab).attack(side).possessions)
  claim shots_of(side, selected(all, none, marks)).size
    == tabs.sum(tab => shots_of(side, selected(all, tab, marks)).size)

  // Each figure is a sum over the selected possessions, and each of those is on just one tab.
  figures_are_sums(all, none, marks, total(none), side)
  prove every tab in tabs { are_sums(all, tab, marks, total(tab), side) } by {
    figures_are_sums(all, tab, marks, total(tab), side)
  }

  shared_out(all, marks, tabs, each => each.to - each.from, tab => total(tab).seconds)
  shared_out(all, marks, tabs, each => goals_for(side, each), tab => total(tab).attack(side).goals)
  shared_out(
    all,
    marks,
    tabs,
    each => Int(each.side == side),
    tab => total(tab).attack(side).possessions,
  )
  shared_out(
    all,
    marks,
    tabs,
    each => shots_for(side, each),
    tab => shots_of(side, selected(all, tab, marks)).size,
  )
}

// With no marks, a match's goals are its final score, so long as only attackers score.
pub proof fn the_goals_are_the_final_score(sheet: Sheet, round: Int, total: Tally, side: Side) {
  spec play = rebuild(sheet, round)

  require total.is_total_of(selected(play, none, Map()).possessions)
  require every each in play { each.only_attackers_score() }

  claim total.attack(side).goals == sheet.score_at(side, match_seconds - 1)

  // All play has every possession, and each goal on the sheet is in just one of those.
  prove identical(on_tab(play, none, Map()), play)
  figures_are_sums(play, none, Map(), total, side)
  prove every each in play {
    goals_for(side, each)
      == sheet.shots.count(shot => each.covers(shot.second) and is_goal_for(side, shot))
  } by {
    own_goals(each, sheet.shots, side)
  }

  sum_same(
    play,
    each => goals_for(side, each),
    each => sheet.shots.count(shot => each.covers(shot.second) and is_goal_for(side, shot)),
  )
  goals_are_shared_out(play, sheet.shots, side)
}

// With no marks, a match's goal difference is that of its final score, so a loss never reads as a
// win.
pub proof fn the_difference_is_the_final_scores(sheet: Sheet, round: Int, total: Tally) {
  spec play = rebuild(sheet, round)

  require total.is_total_of(selected(play, none, Map()).possessions)
  require every each in play { each.only_attackers_score() }

  claim if total.goal_difference() returns difference {
    difference is some(lead)
      and lead == sheet.score_at(:us, match_seconds - 1) - sheet.score_at(:them, match_seconds - 1)
  }

  the_goals_are_the_final_score(sheet, round, total, :us)
  the_goals_are_the_final_score(sheet, round, total, :them)
}
