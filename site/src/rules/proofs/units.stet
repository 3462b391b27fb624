// The lemmas behind the claims in units.stet.
part of units

proof fn marked_play(
  players: [Player],
  marks: Marks,
  narrowing: Marks,
  marked: Marks,
  all: [Possession],
) {
  require identical(narrowing, narrowing_marks(marks))
    and identical(marked, marked_in(players, marks))
  require is_shown(players, marks) and every player in players { marks.get(player) != :absent }
  claim identical(
    play_with(all.filter(each => fits(each.water.lineup, narrowing)), players, none),
    all.filter(each => fits(each.water.lineup, marked)),
  )

  lists.filters_combine(
    all,
    each => fits(each.water.lineup, narrowing),
    each => has_all_but(each.water.lineup, players, none),
    each => fits(each.water.lineup, marked),
  )
}

proof fn same_narrowing(
  pair: Pair,
  marks: Marks,
  narrowing: Marks,
  others: Marks,
  all: [Possession],
) {
  require identical(narrowing, narrowing_marks(marks))
    and identical(others, pair.other_marks(marks))
  require is_shown([pair.first, pair.second], marks)
  require every player in [pair.first, pair.second] {
    player.role != :keeper and marks.get(player) != :absent
  }

  claim identical(
    all.filter(each => fits(each.water.lineup, narrowing)),
    all.filter(each => fits(each.water.lineup, others)),
  )

  prove every player: Player { narrowing.get(player) == others.get(player) }

  filter_same(
    all,
    each => fits(each.water.lineup, narrowing),
    each => fits(each.water.lineup, others),
  )
}

proof fn nobody_is_marked_out(players: [Player], whole: Sample, marks: Marks) {
  require has_played(players, whole.narrow(narrowing_marks(marks)))
  claim every player in players { marks.get(player) != :absent }
}

proof fn one_gap(unit: Unit, play: Sample, minimum: Minimum, index: Int, without: Tally) {
  require unit.comes_from(play, minimum) and 0 <= index < unit.standing.players.size
  require without.is_total_of(
    play_with(play.possessions, unit.standing.players, unit.standing.players[index])
  )
  claim unit.gaps.size == unit.standing.players.size
  claim unit.gaps[index] == gaps.gap(play.situation, unit.standing.tally, without, minimum)
}

proof fn same_part(pair: Pair, wanted: Part, players: [Player], missing: Player?, play: Sample) {
  require players == [pair.first, pair.second] and wanted != :neither
  require wanted.has_first == (missing != pair.first)
    and wanted.has_second == (missing != pair.second)
  claim if pair.tally(play, wanted) returns total {
    total.is_total_of(play_with(play.possessions, players, missing))
  }

  filter_same(
    play.possessions,
    each => has_all_but(each.water.lineup, players, missing),
    each => pair.part_of(each) == wanted,
  )
}

proof fn same_verdict(unit: Unit, pair: Pair, play: Sample, minimum: Minimum) {
  require unit.comes_from(play, minimum) and unit.standing.players == [pair.first, pair.second]
  claim if pair.verdict(play, minimum) returns verdict and unit.conclusion() returns conclusion {
    match verdict {
      none => conclusion is none
      some(found) => unit.gaps[0] == found.second
        and unit.gaps[1] == found.first
        and conclusion == found.conclusion()
    }
  }

  players = unit.standing.players
  same_part(pair, :together, players, none, play)

  // The first player alone is the unit without the second, and the other way around.
  same_part(pair, :first_alone, players, pair.second, play)
  same_part(pair, :second_alone, players, pair.first, play)
  if pair.tally(play, :together) returns both { prove both == unit.standing.tally }
  if pair.tally(play, :first_alone) returns alone { one_gap(unit, play, minimum, 1, alone) }
  if pair.tally(play, :second_alone) returns alone { one_gap(unit, play, minimum, 0, alone) }
}
