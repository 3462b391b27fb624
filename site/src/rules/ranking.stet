// Ranks the lineups of one situation. Those of all play are added up, and left unranked.
import ./ledger { Ledger }
import ./measure { Minimum, can_judge, merit_in }
import ./proofs/lists
import ./rota { team_size }
import ./sample { Mark, Marks, Sample, fits, is_one_situation }
import ./sheet { Situation }
import ./squad { Player }
import ./tally { Tally }

// How a lineup or a unit did. Those that tie share a rank.
pub data Standing { players: List<Player>, tally: Tally, rank: Int? }

pub fn standings(sample: Sample, minimum: Minimum) -> List<Standing> {
  spec situation = sample.situation

  // Each lineup that played has one row, which adds up its possessions in this sample alone.
  claim every each in sample.possessions {
    result.count(row => row.players == each.water.lineup) == 1
  }

  claim every row in result {
    sample.possessions.any(each => each.water.lineup == row.players)
  }

  claim every row in result {
    row.tally == Tally(sample.possessions.filter(each => each.water.lineup == row.players))
  }

  // No lineup owes its rank to having had the extra player more often than another.
  claim every row in result { row.rank is none or is_one_situation(sample.possessions) }
  claim every row in result { row.rank is none or sample.situation is not none }

  // Within a situation, a lineup is unranked just when it has too few possessions.
  claim every row in result {
    (row.rank is none) == not can_judge(situation, row.tally, minimum)
  }

  claim every row in result {
    row.rank is none or row.tally.ours.possessions + row.tally.theirs.possessions >= minimum
  }

  // Of two ranked lineups, the one with the better rate is ahead.
  claim every a in result {
    every b in result {
      if a.rank is some(rank_a)
          and b.rank is some(rank_b)
          and merit_in(situation, a.tally, minimum) is some(merit_a)
          and merit_in(situation, b.tally, minimum) is some(merit_b) {
        (rank_a < rank_b) == (merit_a > merit_b)
      }
    }
  }

  // The best is first, and only the ranked lineups that are better push one down.
  claim every row in result {
    if row.rank is some(rank) and merit_in(situation, row.tally, minimum) is some(merit) {
      rank == 1 + count_better(result, situation, minimum, merit)
    }
  }

  entries = Ledger(sample).entries
  lineups = entries.map(entry => entry.lineup)
  ranked(lineups, entries.map(entry => entry.tally), sample.situation, minimum)
}

// Ranks each group of players, a lineup or a unit, by the total that's in the same position.
pub fn ranked(
  groups: [List<Player>],
  totals: [Tally],
  situation: Situation?,
  minimum: Minimum,
) -> List<Standing> {
  require groups.size == totals.size
  claim result.size == groups.size
  claim every index, row in result { row.players == groups[index] and row.tally == totals[index] }
  claim every row in result {
    (row.rank is none) == not can_judge(situation, row.tally, minimum)
  }

  claim every a in result {
    every b in result {
      if a.rank is some(rank_a)
          and b.rank is some(rank_b)
          and merit_in(situation, a.tally, minimum) is some(merit_a)
          and merit_in(situation, b.tally, minimum) is some(merit_b) {
        (rank_a < rank_b) == (merit_a > merit_b)
      }
    }
  }

  claim every row in result {
    if row.rank is some(rank) and merit_in(situation, row.tally, minimum) is some(merit) {
      rank == 1 + count_better(result, situation, minimum, merit)
    }
  }

  merits = totals.map(total => merit_in(situation, total, minimum))
  rows = List.filled_by(groups.size, index => {
    Standing {
      players: groups[index],
      tally: totals[index],
      rank: rank_among(merits, merits[index]),
    }
  })

  prove every index in 0..rows.size {
    merit_in(situation, rows[index].tally, minimum) == merits[index]
  }

  prove every row in rows {
    merits.has(merit_in(situation, row.tally, minimum))
      and row.rank == rank_among(merits, merit_in(situation, row.tally, minimum))
  }

  prove every merit: Int {
    count_better(rows, situation, minimum, merit) == merits.count(other => beats(other, merit))
  } by {
    lists.counts_agree(
      rows,
      row => (merit_in(situation, row.tally, minimum) else merit) > merit,
      merits,
      other => beats(other, merit),
    )
  }

  proof ranks_follow_merit(merits)

  rows
}

// A lineup is never ranked behind one that did no better, going by their exact goals per
// possession.
pub proof fn no_lineup_is_behind_a_worse_one(
  sample: Sample,
  situation: Situation,
  minimum: Minimum,
  row: Standing,
  rival: Standing,
) {
  spec rule = measure.for_situation(situation)

  require sample.situation == situation
  require standings(sample, minimum).has(row) and standings(sample, minimum).has(rival)
  require rule.is_no_worse(row.tally, rival.tally)

  claim if row.rank is some(rank) and rival.rank is some(rival_rank) { rank <= rival_rank }

  measure.merit_keeps_exact_order(rule, row.tally, rival.tally, minimum)
}

// The marks that pick out one lineup. In all play, a short-handed lineup's players are also part of
// larger ones, so everyone else is marked out.
pub fn marks_for(lineup: [Player], situation: Situation?) -> Marks {
  spec is_short = situation is none and lineup.size < 7
  claim every player: Player {
    result.get(player)
      == if lineup.has(player) {
        some(Mark.present)
      } else if is_short {
        some(Mark.absent)
      } else {
        none
      }
  }

  var marks: Marks = Map.of(lineup, player => (player, Mark.present))
  if situation is none and lineup.size < team_size {
    for player in Player.all {
      if not lineup.has(player) { marks[player] = :absent }
    }
  }

  marks
}

// On all play, a click on a lineup selects no play with anyone else in the water, and loses none of
// its own.
pub proof fn marks_pick_out_lineup(lineup: [Player], other: [Player]) {
  require lineup.all_distinct(player => player) and other.size <= 7
  claim fits(other, marks_for(lineup, none))
    == every player: Player { other.has(player) == lineup.has(player) }

  // A full lineup leaves no room in the water for anyone else.
  if lineup.all(player => other.has(player)) { pigeonhole(lineup, player => player, other) }
}

pub spec fn count_better(
  rows: [Standing],
  situation: Situation?,
  minimum: Minimum,
  merit: Int,
) -> Int {
  opaque
  rows.count(row => (merit_in(situation, row.tally, minimum) else merit) > merit)
}

fn beats(rival: Int?, merit: Int) -> Bool { rival is some(other) and other > merit }

fn rank_among(merits: [Int?], merit: Int?) -> Int? {
  own = try merit
  1 + merits.count(rival => beats(rival, own))
}

proof fn ranks_follow_merit(merits: [Int?]) {
  claim every a in merits {
    every b in merits {
      if a is some(merit_a) and b is some(merit_b) {
        (merits.count(rival => beats(rival, merit_a))
            < merits.count(rival => beats(rival, merit_b)))
          == (merit_a > merit_b)
      }
    }
  }
}
