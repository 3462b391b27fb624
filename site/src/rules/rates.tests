import ./fixtures { attacks }

const even = Situation { ours: 7, theirs: 7 }
const extra = Situation { ours: 7, theirs: 6 }
const down = Situation { ours: 6, theirs: 7 }

fn warning_for(situation: Situation?, ours: Size, theirs: Size) -> Warning? {
  caps = [1, 2, 3, 4, 5, 6, 7]
  warning(situation, Tally(attacks(caps, :us, 0, ours) + attacks(caps, :them, 0, theirs)), 15)
}

test warning_for {
  even, 0, 0    => :no_play
  even, 15, 14  => :too_few
  even, 15, 15  => none
  none, 15, 0   => :too_few
  none, 15, 15  => none
  extra, 14, 15 => :too_few
  extra, 15, 0  => none
  extra, 15, 14 => :too_few_short_handed
  down, 0, 15   => none
  down, 1, 15   => :too_few_short_handed
}
