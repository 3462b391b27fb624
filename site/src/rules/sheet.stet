// One match's score sheet, and the rules that say who was in the water at any second of it.
// The sheet doesn't say when an excluded player came back, so that's worked out here.
import ./events { Exclusion, Second, Shot, Side, Turn, match_seconds }
import ./rota { Rota, team_size }
import ./squad { Player }

pub const exclusion_seconds = 18
pub const exclusion_limit = 3

pub data Sheet {
  rota: Rota,
  first_ball: Side = :us,
  turns: List<Turn> = [],
  exclusions: List<Exclusion> = [],
  shots: List<Shot> = [],
}

// How many players each side has in the water, goalkeepers included.
pub data Situation { ours: Int, theirs: Int }

pub const even_play = Situation { ours: team_size, theirs: team_size }

// The lineup is in cap order, so the same players always make the same lineup.
pub data Water { lineup: List<Player>, opponents: Int }

pub fn Water.situation(self) -> Situation {
  claim result.ours == @lineup.size and result.theirs == @opponents

  Situation { ours: @lineup.size, theirs: @opponents }
}

// An exclusion ends when its time is up, when anyone scores, or when the player's side wins the
// ball.
pub fn Sheet.is_running(self, exclusion: Exclusion, second: Second) -> Bool {
  claim if second == exclusion.second { result }
  claim if result { 0 <= second - exclusion.second < 18 }

  // Nobody is let back early without a goal or a won ball since the call.
  claim if 0 <= second - exclusion.second < 18 and not result {
    (any shot in @shots {
      shot.outcome == :goal and exclusion.second <= shot.second < second
    })
      or any turn in @turns {
        (turn.side == :them) == (exclusion.who == :theirs)
          and exclusion.second < turn.second <= second
      }
  }

  // Nobody is kept out after a goal, or once his side has won the ball.
  claim every shot in @shots {
    if shot.outcome == :goal and exclusion.second <= shot.second < second { not result }
  }

  claim every turn in @turns {
    if (turn.side == :them) == (exclusion.who == :theirs)
        and exclusion.second < turn.second <= second {
      not result
    }
  }

  called = exclusion.second
  called <= second < called + exclusion_seconds
    and not @shots.any(shot => shot.is_goal() and called <= shot.second < second)
    and not @turns.any(turn => turn.side == exclusion.who.side() and called < turn.second <= second)
}

pub fn Sheet.seconds_served(self, exclusion: Exclusion) -> Int {
  claim every moment: Second {
    @is_running(exclusion, moment) == (exclusion.second <= moment < exclusion.second + result)
  }

  claim exclusion.second + result <= match_seconds

  var second: Int = exclusion.second
  while second < match_seconds and @is_running(exclusion, second) { second += 1 }
  second - exclusion.second
}

// A third exclusion puts a player out for the rest of the match.
pub fn Sheet.has_fouled_out(self, player: Player, second: Second) -> Bool {
  claim result
    == (@exclusions.count(each => each.second <= second and each.who == :ours(player)) >= 3)

  @exclusions.count(each => each.second <= second and each.who == :ours(player)) >= exclusion_limit
}

pub fn Sheet.is_excluded(self, player: Player, second: Second) -> Bool {
  @exclusions.any(each => each.who == :ours(player) and @is_running(each, second))
}

// An exclusion keeps out the player, and any substitute who is given his place before it ends.
fn Sheet.keeps_out(self, exclusion: Exclusion, player: Player, seven: [Player]) -> Bool {
  :ours(offender) = exclusion.who else return false
  offender == player or @rota.last_place(offender, exclusion.second) == seven.find(player)
}

// An exclusion empties the place that its player had when it was called.
spec fn Sheet.is_place_empty(self, place: Int, second: Second) -> Bool {
  any each in @exclusions {
    each.who is :ours(offender)
      and @is_running(each, second)
      and @rota.last_place(offender, each.second) is some(held)
      and held == place
  }
}

pub fn Sheet.water_at(self, second: Second) -> Water {
  // Nobody is counted while he's on the bench, while he's excluded, or after his third exclusion.
  claim every player in result.lineup { @rota.seven_at(second).has(player) }
  claim every exclusion in @exclusions {
    if exclusion.who is :ours(player) and @is_running(exclusion, second) {
      not result.lineup.has(player)
    }
  }

  claim every player in result.lineup {
    @exclusions.count(each => each.second <= second and each.who == :ours(player)) < 3
  }

  // While none of our exclusions is running, everyone else who holds a place is counted.
  claim if every each in @exclusions { each.who.side() == :them or not @is_running(each, second) } {
    every player in @rota.seven_at(second) {
      result.lineup.has(player) or @has_fouled_out(player, second)
    }
  }

  // Whoever has an excluded player's place waits, and everyone else who may play is counted.
  claim every place in 0..team_size {
    player = @rota.seven_at(second)[place]
    result.lineup.has(player)
      == not (@is_place_empty(place, second)
        or @is_excluded(player, second)
        or @has_fouled_out(player, second))
  }

  // The opponents are one short for each of their exclusions that's running.
  claim result.opponents
    == 7 - @exclusions.count(each => each.who == :theirs and @is_running(each, second))

  // Nobody is counted twice, and the same players never make two different lineups.
  claim result.lineup == Player.all.filter(player => result.lineup.has(player))

  seven = @rota.seven_at(second)
  running = @exclusions.filter(each => @is_running(each, second))
  allowed = seven.filter(player => {
    not running.any(each => @keeps_out(each, player, seven)) and not @has_fouled_out(player, second)
  })

  lineup = Player.all.filter(player => allowed.has(player))
  Water { lineup, opponents: team_size - running.count(each => each.who == :theirs) }
}

// Even play is never filed as a player down, so long as those who foul out are replaced.
pub proof fn no_exclusion_leaves_seven(sheet: Sheet, second: Second) {
  spec seven = sheet.rota.seven_at(second)

  require every player in seven { not sheet.has_fouled_out(player, second) }
  require every each in sheet.exclusions {
    each.who == :theirs or not sheet.is_running(each, second)
  }

  claim sheet.water_at(second).situation().ours == 7

  same_size(sheet.water_at(second).lineup, seven)
}

// One exclusion costs exactly one player, whether or not he's replaced. It would cost two if he
// were given a second place while he was still out.
pub proof fn one_exclusion_leaves_six(
  sheet: Sheet,
  second: Second,
  only: Exclusion,
  offender: Player,
  place: Size,
) {
  spec seven = sheet.rota.seven_at(second)

  require every player in seven { not sheet.has_fouled_out(player, second) }
  require sheet.exclusions.filter(each => each.who != :theirs and sheet.is_running(each, second))
    == [only]
  require only.who == :ours(offender) and sheet.rota.last_place(offender, only.second) == place
  require seven[place] == offender or not seven.has(offender)

  claim sheet.water_at(second).situation().ours == 6

  lineup = sheet.water_at(second).lineup
  prove every each in sheet.exclusions {
    if each.who != :theirs and sheet.is_running(each, second) { each == only }
  }

  prove every other in 0..7 { sheet.is_place_empty(other, second) == (other == place) }
  prove every other in 0..7 { lineup.has(seven[other]) == (other != place) }
  same_size(lineup, seven.without(place))
}

proof fn same_size(lineup: [Player], players: [Player]) {
  require lineup == Player.all.filter(player => lineup.has(player))
  require players.all_distinct(player => player)
  require every player: Player { lineup.has(player) == players.has(player) }
  claim lineup.size == players.size

  pigeonhole(lineup, player => player, players)
  pigeonhole(players, player => player, lineup)
}

// The goals that a side has scored by the end of `second`.
pub fn Sheet.score_at(self, side: Side, second: Second) -> Int {
  @shots.count(shot => shot.is_goal() and shot.who.side() == side and shot.second <= second)
}
