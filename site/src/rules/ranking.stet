// Ranks the lineups of one situation.
import ./measure { Minimum }
import ./sample { Sample }
import ./squad { Player }
import ./tally { Tally }

// Lineups that tie share a rank.
pub data Standing { lineup: List<Player>, tally: Tally, rank: Int? }

pub fn standings(sample: Sample, minimum: Minimum) -> List<Standing> {
  spec rule = measure.for_situation(sample.situation)

  // Each lineup that played has one row, which adds up its possessions in this situation alone.
  claim every each in sample.possessions {
    result.count(row => row.lineup == each.water.lineup) == 1
  }

  claim every row in result {
    row.tally == Tally(sample.possessions.filter(each => each.water.lineup == row.lineup))
  }

  // A lineup is unranked just when it has too few possessions.
  claim every row in result { (row.rank is none) == (rule.evidence(row.tally) < minimum) }
  claim every row in result {
    row.rank is none or row.tally.ours.possessions + row.tally.theirs.possessions >= minimum
  }

  // Of two ranked lineups, the one with the better rate is ahead.
  claim every a in result {
    every b in result {
      if a.rank is some(rank_a)
          and b.rank is some(rank_b)
          and rule.merit(a.tally, minimum) is some(merit_a)
          and rule.merit(b.tally, minimum) is some(merit_b) {
        (rank_a < rank_b) == (merit_a > merit_b)
      }
    }
  }

  judged_by = measure.for_situation(sample.situation)
  lineups = lineups_in(sample)
  merits = lineups.filter_map(lineup => judged_by.merit(tally_of(lineup, sample), minimum))
  lineups.map(lineup => {
    total = tally_of(lineup, sample)
    rank = judged_by.merit(total, minimum).map(merit => 1 + merits.count(other => other > merit))
    Standing { lineup, tally: total, rank }
  })
}

fn tally_of(lineup: [Player], sample: Sample) -> Tally {
  Tally(sample.possessions.filter(each => each.water.lineup == lineup))
}

fn lineups_in(sample: Sample) -> List<List<Player>> {
  claim every each in sample.possessions { result.has(each.water.lineup) }
  claim every lineup in result { result.count(other => other == lineup) == 1 }

  var found = List<List<Player>>()
  for possession in sample.possessions {
    if not found.has(possession.water.lineup) { found.push(possession.water.lineup) }
  }

  found
}
