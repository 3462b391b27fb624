// A sample that's added up one lineup at a time. Units need thousands of totals, and a season has
// far fewer lineups than possessions.
import ./sample { Sample }
import ./squad { Player }
import ./tally { Attack, Tally }

data Entry { lineup: List<Player>, tally: Tally }

pub type Ledger { pub readonly sample: Sample, entries: List<Entry> }

pub fn Ledger.new(take sample: Sample) -> Ledger {
  groups = sample.possessions.group_by(each => each.water.lineup)
  entries = groups.map((lineup, play) => Entry { lineup, tally: Tally(play) })
  Ledger { sample, entries }
}

// The play that had all of `players` in the water, apart from the `missing` one, who wasn't.
pub fn Ledger.total(self, players: [Player], missing: Player? = none) -> Tally {
  totals =
    @entries.filter(each => has_all_but(each.lineup, players, missing)).map(each => each.tally)
  Tally {
    seconds: totals.sum(each => each.seconds),
    ours: add_up(totals.map(each => each.ours)),
    theirs: add_up(totals.map(each => each.theirs)),
  }
}

fn has_all_but(lineup: [Player], players: [Player], missing: Player?) -> Bool {
  players.all(player => lineup.has(player) == (missing != player))
}

fn add_up(attacks: [Attack]) -> Attack {
  Attack {
    possessions: attacks.sum(each => each.possessions),
    goals: attacks.sum(each => each.goals),
    exclusions_earned: attacks.sum(each => each.exclusions_earned),
  }
}
