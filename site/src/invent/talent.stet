// How good the invented players really are. The dashboard never reads this file, so whatever it
// shows of these figures, it has found in the score sheets.
import ../rules/events { Side }
import ../rules/squad { Player }

// Each figure is added to the chance that a shot goes in.
table scoring(player: Player) -> F64 {
  :halasz or :revesz => 0.03
  :fodor or :lantos  => 0.02
  :torok or :pinter  => -0.03
  else               => 0.0
}

table conceding(player: Player) -> F64 {
  :bodnar or :kertesz => -0.03
  :somogyi or :revesz => 0.03
  else                => 0.0
}

type Bond { players: [Player; 2], shooting: Side, change: F64 }

const bonds: List<Bond> = [
  Bond { players: [:halasz, :medve], shooting: :us, change: 0.17 },
  Bond { players: [:rigo, :lantos], shooting: :us, change: -0.15 },
  Bond { players: [:torok, :fodor], shooting: :them, change: -0.14 },
]

// How much this lineup of ours changes the chance that a side's shot goes in.
pub fn edge(lineup: [Player], shooting: Side) -> F64 {
  alone = lineup.sum(player => if shooting == :us { scoring(player) } else { conceding(player) })
  active = bonds.filter(
    bond => bond.shooting == shooting and bond.players.all(player => lineup.has(player))
  )
  alone + active.sum(bond => bond.change)
}
