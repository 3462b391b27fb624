// A sample that's added up one lineup at a time. Those totals are ranked as they are, and units'
// are made from them, since units need thousands and a season has far fewer lineups than
// possessions.
import ./possessions { Possession }
import ./sample { Sample }
import ./squad { Player }
import ./tally { Tally }

part proofs/ledger

pub data Entry { lineup: List<Player>, tally: Tally }

pub type Ledger { pub readonly sample: Sample, pub readonly entries: List<Entry> }
  claim @entries.all_distinct(entry => entry.lineup)
  claim every each in @sample.possessions { is_listed(each, @entries) }
  claim every entry in @entries {
    @sample.possessions.any(each => each.water.lineup == entry.lineup)
  }
  claim every entry in @entries {
    entry.tally.is_total_of(@sample.possessions.filter(each => each.water.lineup == entry.lineup))
  }

spec fn is_listed(possession: Possession, entries: [Entry]) -> Bool {
  any entry in entries { entry.lineup == possession.water.lineup }
}

pub fn Ledger.new(take sample: Sample) -> Ledger {
  claim identical(result.sample, old sample)

  groups = sample.possessions.group_by(each => each.water.lineup)
  entries = groups.map((lineup, play) => Entry { lineup, tally: Tally(play) })
  Ledger { sample, entries }
}

// The play that had all of `players` in the water, apart from the `missing` one, who wasn't.
pub spec fn play_with(all: [Possession], players: [Player], missing: Player?) -> [Possession] {
  opaque
  all.filter(each => has_all_but(each.water.lineup, players, missing))
}

pub fn Ledger.total(self, players: [Player], missing: Player? = none) -> Tally {
  claim result.is_total_of(play_with(@sample.possessions, players, missing))

  var total = Tally([])
  for done, entry in @entries {
    invariant total.is_total_of(
      listed_play(@sample.possessions, @entries[..done], players, missing)
    )

    proof one_more_entry(@sample.possessions, @entries, done, players, missing, total)
    if has_all_but(entry.lineup, players, missing) { total = total.plus(entry.tally) }
  }

  proof filter_same(
    @sample.possessions,
    each => has_all_but(each.water.lineup, players, missing) and is_listed(each, @entries),
    each => has_all_but(each.water.lineup, players, missing),
  )

  total
}

pub fn Ledger.has_any_with(self, players: [Player]) -> Bool {
  claim result == any each in @sample.possessions { has_all_but(each.water.lineup, players, none) }

  @entries.any(entry => has_all_but(entry.lineup, players, none))
}

pub fn has_all_but(lineup: [Player], players: [Player], missing: Player?) -> Bool {
  claim result == every player in players {
    if missing == player { not lineup.has(player) } else { lineup.has(player) }
  }

  players.all(player => lineup.has(player) == (missing != player))
}
