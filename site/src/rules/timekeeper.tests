// A slow model of the rules in README.md, which several test files share. It follows a match as a
// timekeeper would, with a countdown for each exclusion, and calls none of the sheet's own rules.
import ./events { Side }
import ./possessions { Possession }
import ./rota
import ./sheet { Sheet, Water }
import ./squad { Player }

// Opponents have no `player` or `place`.
type Penalty { side: Side, player: Player? = none, place: Int? = none, seconds_left: Int = 18 }

type Timekeeper {
  ball: Side,
  seven: List<Player> = [],
  places: Map<Player, Int> = Map(),
  fouls: Map<Player, Int> = Map(),
  sent_off: List<Player> = [],
  penalties: List<Penalty> = [],
}

// How things stood in one second. `barred` has those of ours who weren't allowed to play.
pub data Reading { ball: Side, water: Water, barred: List<Player> }

fn Timekeeper.begin(edit self, sheet: Sheet, second: Int) {
  for seven in rota.sevens_written_at(sheet.rota, second) {
    for place, player in seven { @places[player] = place }
    @seven = seven
  }

  for turn in sheet.turns {
    if turn.second != second { continue }
    @ball = turn.side
    @penalties.retain(penalty => penalty.side != turn.side)
  }

  for exclusion in sheet.exclusions {
    if exclusion.second != second { continue }
    match exclusion.who {
      :theirs => @penalties.push(Penalty { side: :them })
      :ours(player) => {
        @penalties.push(Penalty { side: :us, player, place: @places.get(player) })
        @fouls.get_or_insert(player, 0) += 1
        if @fouls.get(player) == 3 { @sent_off.push(player) }
      }
    }
  }
}

fn Timekeeper.reading(self) -> Reading {
  barred = Player.all.filter(player => {
    @sent_off.has(player) or @penalties.any(penalty => penalty.player == player)
  })

  var lineup = List<Player>()
  for place, player in @seven {
    is_waiting = @penalties.any(penalty => penalty.place == place)
    if not is_waiting and not barred.has(player) { lineup.push(player) }
  }

  lineup.sort_by(player => player.cap)
  opponents = 7 - @penalties.count(penalty => penalty.side == :them)
  Reading { ball: @ball, water: Water { lineup, opponents }, barred }
}

fn Timekeeper.finish(edit self, sheet: Sheet, second: Int) {
  for edit penalty in @penalties { penalty.seconds_left -= 1 }
  @penalties.retain(penalty => penalty.seconds_left > 0)
  if sheet.shots.any(shot => shot.second == second and shot.outcome == :goal) { @penalties.clear() }
}

// A reading for each second of the match.
pub fn keep_time(sheet: Sheet) -> List<Reading> {
  var keeper = Timekeeper { ball: sheet.first_ball }, readings = List<Reading>()
  for second in 0..1920 {
    keeper.begin(sheet, second)
    readings.push(keeper.reading())
    keeper.finish(sheet, second)
  }

  readings
}

pub fn note_possessions(sheet: Sheet, round: Int) -> List<Possession> {
  var noted = List<Possession>()
  for second, now in keep_time(sheet) {
    called = sheet.exclusions.filter(each => each.second == second)
    if second > 0 {
      edit last = noted[noted.size - 1]
      has_our_ball = last.side == :us
      last.exclusions_earned += called.count(each => (each.who == :theirs) == has_our_ball)
    }

    is_won = sheet.turns.any(turn => turn.second == second)
    if is_won or not called.is_empty() or noted.last()?.water != now.water {
      noted.push(Possession { round, from: second, to: second, side: now.ball, water: now.water })
    }

    edit current = noted[noted.size - 1]
    current.to += 1
    current.shots.append(sheet.shots.filter(shot => shot.second == second))
  }

  noted
}
