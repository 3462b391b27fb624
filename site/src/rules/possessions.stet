// Cuts a match into possessions. One ends when the ball is won, an exclusion is called, or anyone
// enters or leaves the water. So an attack that earns an exclusion in even play is one even
// possession, and then another with the extra player.
import ./events { Exclusion, Second, Shot, Side, match_seconds }
import ./sheet { Sheet, Situation, Water }
import ./squad { Player }

// It runs from the start of `from` to the start of `to`. `round` says which match it's in.
pub data Possession {
  round: Int,
  from: Second,
  to: Size,
  side: Side,
  water: Water,
  shots: List<Shot> = [],
  exclusions_earned: Size = 0,
}

pub fn Possession.covers(self, second: Int) -> Bool { @from <= second < @to }
pub fn Possession.seconds(self) -> Int { @to - @from }

pub fn Possession.situation(self) -> Situation {
  claim result.ours == @water.lineup.size and result.theirs == @water.opponents

  @water.situation()
}

pub fn Possession.has(self, player: Player) -> Bool { @water.lineup.has(player) }
pub fn Possession.goals(self) -> Int { @shots.count(shot => shot.is_goal()) }

// A goal counts for the side that had the ball, whoever the sheet says shot. So the claims that tie
// the rates to the score or to the scorers suppose this. Invented matches are tested for it.
pub spec fn Possession.only_attackers_score(self) -> Bool {
  every shot in @shots { shot.outcome != :goal or shot.who.side() == @side }
}

pub fn rebuild(sheet: Sheet, round: Int) -> List<Possession> {
  // Every second is in exactly one possession, which has that second's lineup and situation.
  claim every second in 0..match_seconds { result.count(each => each.covers(second)) == 1 }
  claim every possession in result {
    every second: Second {
      not possession.covers(second) or possession.water == sheet.water_at(second)
    }
  }

  claim result.sum(each => each.seconds()) == match_seconds
  claim every possession in result { possession.round == round }

  // No possession counts a player for any second of his exclusion.
  claim every possession in result {
    every second: Second {
      every player in possession.water.lineup {
        not (possession.covers(second) and sheet.is_excluded(player, second))
      }
    }
  }

  // Each shot is in the possession that has its second.
  claim every possession in result {
    possession.shots == sheet.shots.filter(shot => possession.covers(shot.second))
  }

  // A won ball always starts a new possession, even if the same side had the last one.
  claim every turn in sheet.turns {
    every possession in result { not (possession.from < turn.second < possession.to) }
  }

  // For each of its seconds, a possession belongs to the side that has the ball.
  claim every possession in result {
    every second: Second {
      not possession.covers(second) or possession.side == ball_holder(sheet, second)
    }
  }

  // Each exclusion ends exactly one possession, unless it comes before there has been any play.
  claim every exclusion in sheet.exclusions {
    exclusion.second == 0 or result.count(each => each.to == exclusion.second) == 1
  }

  // A possession has earned all that were called on its defenders after it began, and no others.
  claim every possession in result {
    possession.exclusions_earned == sheet.exclusions.count(each => {
      possession.from < each.second <= possession.to and each.who.side() != possession.side
    })
  }

  // Over the match, no defender's exclusion is lost or counted twice.
  claim result.sum(each => each.exclusions_earned)
    == sheet.exclusions.count(each => is_on_defender(sheet, each))

  // No chance is made up. A possession has some play in it, and only ends for a reason.
  claim every possession in result { possession.from < possession.to }
  claim every possession in result { has_reason_to_end(sheet, possession.from, possession.to) }

  var possessions = List<Possession>(), from = 0, side = sheet.first_ball
  while from < match_seconds {
    invariant 0 <= from <= match_seconds and possessions.sum(each => each.seconds()) == from
    invariant every second in 0..match_seconds {
      possessions.count(each => each.covers(second)) == if second < from { 1 } else { 0 }
    }

    invariant every exclusion in sheet.exclusions {
      possessions.count(each => each.to == exclusion.second)
        == if 0 < exclusion.second <= from { 1 } else { 0 }
    }

    invariant side == ball_holder(sheet, from - 1)
    invariant possessions.sum(each => each.exclusions_earned)
      == sheet.exclusions.count(each => each.second <= from and is_on_defender(sheet, each))

    side = ball_winner(sheet, from) else side
    water = sheet.water_at(from)
    to = possession_end(sheet, from)
    shots = sheet.shots.filter(shot => from <= shot.second < to)
    exclusions_earned =
      sheet.exclusions.count(each => each.second == to and each.who.side() != side)
    possessions.push(Possession { round, from, to, side, water, shots, exclusions_earned })
    from = to
  }

  possessions
}

// The side that won the ball most recently. Within one second, the sheet's later line counts.
spec fn ball_holder(sheet: Sheet, second: Int) -> Side {
  if second < 0 { return sheet.first_ball }
  turn =
    sheet.turns.last_where(each => each.second == second) else return ball_holder(sheet, second - 1)
  turn.side
}

spec fn is_on_defender(sheet: Sheet, exclusion: Exclusion) -> Bool {
  exclusion.second > 0 and exclusion.who.side() != ball_holder(sheet, exclusion.second - 1)
}

spec fn has_reason_to_end(sheet: Sheet, from: Second, to: Int) -> Bool {
  second = Second.of(to) else return to == match_seconds
  sheet.turns.any(turn => turn.second == second)
    or sheet.exclusions.any(each => each.second == second)
    or sheet.water_at(second) != sheet.water_at(from)
}

fn ball_winner(sheet: Sheet, second: Second) -> Side? {
  sheet.turns.last_where(turn => turn.second == second)?.side
}

fn possession_end(sheet: Sheet, from: Second) -> Int {
  claim from < result <= match_seconds
  claim every second in from..result { sheet.water_at(second) == sheet.water_at(from) }
  claim every exclusion in sheet.exclusions { not (from < exclusion.second < result) }
  claim every turn in sheet.turns { not (from < turn.second < result) }
  claim every second in from..result { ball_holder(sheet, second) == ball_holder(sheet, from) }
  claim has_reason_to_end(sheet, from, result)

  water = sheet.water_at(from)
  for second in from + 1..match_seconds {
    if ball_winner(sheet, second) is not none or sheet.water_at(second) != water { return second }

    // An exclusion that's called as another runs out can leave the water just as it was.
    if sheet.exclusions.any(each => each.second == second) { return second }
  }

  match_seconds
}
