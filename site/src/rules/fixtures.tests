// Hand-written play that several test files share.
import ./events { Exclusion, GoalSpot, Outcome, PoolSpot, Second, Shot, Side, Turn, Who }
import ./rota { Rota, Seven }
import ./possessions { Possession }
import ./sheet { Sheet, Water }
import ./squad { Player }

pub const starters: Seven = [:bodnar, :szalai, :kertesz, :halasz, :rigo, :medve, :fodor]

pub fn blank_sheet() -> Sheet { Sheet { rota: Rota(starters) } }

pub fn shot(second: Second, who: Who, outcome: Outcome) -> Shot {
  Shot {
    second,
    who,
    outcome,
    from: PoolSpot { right: 0, out: 600 },
    aim: GoalSpot { right: 0, up: 40 },
  }
}

pub fn excluded(second: Second, player: Player) -> Exclusion {
  Exclusion { second, who: :ours(player) }
}

// Two minutes of play, after which our side keeps the ball to the end.
pub fn short_match() -> Sheet {
  var sheet = blank_sheet()
  sheet.rota.substitute(41, :medve, :gulyas) catch _ { panic("Medve is a starter") }
  sheet.turns = [
    Turn { second: 41, side: :them },
    Turn { second: 90, side: :us },
    Turn { second: 120, side: :us },
  ]
  sheet.exclusions = [Exclusion { second: 30, who: :theirs }, excluded(60, :kertesz)]
  sheet.shots = [
    shot(29, :ours(:rigo), :saved),
    shot(30, :ours(:halasz), :blocked),
    shot(40, :ours(:medve), :goal),
    shot(89, :theirs, :missed),
  ]
  sheet
}

pub fn short_match_possessions() -> List<Possession> { possessions.rebuild(short_match(), 1) }

// Ten-second possessions for one side, of which the first `goals` are scored from.
pub fn attacks(
  caps: [Int],
  side: Side,
  goals: Size,
  count: Size,
  opponents: Int = 7,
) -> List<Possession> {
  water = Water { lineup: caps.filter_map(squad.with_cap), opponents }
  who: Who = if side == :us { :ours(water.lineup[1]) } else { :theirs }
  List.filled_by(count, index => {
    shots = [shot(9, who, if index < goals { :goal } else { :saved })]
    Possession { round: 1, from: 0, to: 10, side, water, shots }
  })
}
