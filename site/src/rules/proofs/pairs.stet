// The lemmas behind the claims in pairs.stet.
part of pairs

spec fn seconds_in(pair: Pair, all: [Possession], wanted: Part) -> Int {
  all.filter(each => pair.part_of(each) == wanted).sum(each => each.seconds())
}

proof fn seconds_add_up(pair: Pair, all: [Possession]) {
  claim seconds_in(pair, all, :together)
      + seconds_in(pair, all, :first_alone)
      + seconds_in(pair, all, :second_alone)
      + seconds_in(pair, all, :neither)
    == all.sum(each => each.seconds())

  if all.size > 0 { seconds_add_up(pair, all[..all.size - 1]) }
}

proof fn marked_play(pair: Pair, wanted: Part, marks: Marks, marked: Marks, all: [Possession]) {
  require identical(marked, pair.marks_for(wanted, marks))
  claim identical(
    all.filter(each => fits(each.water.lineup, marked)),
    pair.play_in(wanted, marks, all),
  )

  filter_same(
    all,
    each => fits(each.water.lineup, marked),
    each => pair.is_wanted(wanted, marks, each.water.lineup),
  )
}

proof fn narrowed_play(pair: Pair, wanted: Part, marks: Marks, others: Marks, all: [Possession]) {
  require identical(others, pair.other_marks(marks))
  claim identical(
    all
      .filter(each => fits(each.water.lineup, others))
      .filter(each => pair.is_in(wanted, each.water.lineup)),
    pair.play_in(wanted, marks, all),
  )

  lists.filters_combine(
    all,
    each => fits(each.water.lineup, others),
    each => pair.is_in(wanted, each.water.lineup),
    each => pair.is_wanted(wanted, marks, each.water.lineup),
  )
}

proof fn together_has_no_order(pair: Pair, swapped: Pair, marks: Marks, all: [Possession]) {
  require swapped.first == pair.second and swapped.second == pair.first
  claim identical(pair.play_in(:together, marks, all), swapped.play_in(:together, marks, all))

  filter_same(
    all,
    each => pair.is_wanted(:together, marks, each.water.lineup),
    each => swapped.is_wanted(:together, marks, each.water.lineup),
  )
}

proof fn same_part(pair: Pair, wanted: Part, swapped: Pair, mirrored: Part, sample: Sample) {
  require swapped.first == pair.second and swapped.second == pair.first
  require mirrored.has_first == wanted.has_second and mirrored.has_second == wanted.has_first
  claim pair.tally(sample, wanted) == swapped.tally(sample, mirrored)
}
