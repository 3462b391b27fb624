// The lemmas behind the claims in ledger.stet.
part of ledger

spec fn listed_play(
  all: [Possession],
  entries: [Entry],
  players: [Player],
  missing: Player?,
) -> [Possession] {
  all.filter(each => has_all_but(each.water.lineup, players, missing) and is_listed(each, entries))
}

proof fn one_more_entry(
  all: [Possession],
  entries: [Entry],
  done: Int,
  players: [Player],
  missing: Player?,
  total: Tally,
) {
  require 0 <= done < entries.size and entries.all_distinct(each => each.lineup)

  spec entry = entries[done]
  spec after = listed_play(all, entries[..done + 1], players, missing)

  require entry.tally.is_total_of(all.filter(each => each.water.lineup == entry.lineup))
  require total.is_total_of(listed_play(all, entries[..done], players, missing))

  claim if not has_all_but(entry.lineup, players, missing) { total.is_total_of(after) }
  claim if has_all_but(entry.lineup, players, missing) and total.plus(entry.tally) returns sum {
    sum.is_total_of(after)
  }

  (earlier, lineup, so_far) = (entries[..done], entries[done].lineup, entries[..done + 1])
  if has_all_but(entry.lineup, players, missing) {
    tally.totals_add_up(
      all,
      total,
      each => has_all_but(each.water.lineup, players, missing) and is_listed(each, earlier),
      entry.tally,
      each => each.water.lineup == lineup,
      each => has_all_but(each.water.lineup, players, missing) and is_listed(each, so_far),
    )
  } else {
    filter_same(
      all,
      each => has_all_but(each.water.lineup, players, missing) and is_listed(each, earlier),
      each => has_all_but(each.water.lineup, players, missing) and is_listed(each, so_far),
    )
  }
}
