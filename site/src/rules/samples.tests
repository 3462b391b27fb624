// Hand-written play that several test files share.
import ./events { Exclusion, GoalSpot, Outcome, PoolSpot, Second, Shot, Who }
import ./rota { Rota, Seven }
import ./sheet { Sheet }
import ./squad { Player }

pub const starters: Seven = [:bodnar, :szalai, :kertesz, :halasz, :rigo, :medve, :fodor]

pub fn blank_sheet() -> Sheet { Sheet { rota: Rota(starters) } }

pub fn shot(second: Second, who: Who, outcome: Outcome) -> Shot {
  Shot {
    second,
    who,
    outcome,
    from: PoolSpot { right: 0, out: 600 },
    aim: GoalSpot { right: 0, up: 40 },
  }
}

pub fn excluded(second: Second, player: Player) -> Exclusion {
  Exclusion { second, who: :ours(player) }
}
