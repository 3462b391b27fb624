// The coach's thirteen players. They and their club are invented.

pub const club = "Tiszaparti Vidrák"

pub table Role | label: Str {
  keeper       | "Goalkeeper"
  guard        | "Center back"
  center       | "Center"
  driver       | "Driver"
  wing         | "Wing"
}

pub table Player | cap: Int | surname: Str | given_name: Str | role: Role {
  bodnar         | 1        | "Bodnár"     | "Ákos"          | :keeper
  szalai         | 2        | "Szalai"     | "Bence"         | :wing
  kertesz        | 3        | "Kertész"    | "Gergő"         | :guard
  halasz         | 4        | "Halász"     | "Márton"        | :driver
  rigo           | 5        | "Rigó"       | "Levente"       | :driver
  medve          | 6        | "Medve"      | "Zsombor"       | :center
  fodor          | 7        | "Fodor"      | "Dénes"         | :wing
  torok          | 8        | "Török"      | "Csaba"         | :guard
  lantos         | 9        | "Lantos"     | "Vince"         | :driver
  revesz         | 10       | "Révész"     | "Botond"        | :wing
  gulyas         | 11       | "Gulyás"     | "Örs"           | :center
  pinter         | 12       | "Pintér"     | "Soma"          | :driver
  somogyi        | 13       | "Somogyi"    | "Kristóf"       | :keeper
}

pub fn with_cap(cap: Int) -> Player? {
  claim every player: Player { (result == player) == (player.cap == cap) }

  Player.all.first_where(player => player.cap == cap)
}

// Hungarian names have the surname first.
pub fn Player.full_name(self) -> Text { "{@surname} {@given_name}" }
