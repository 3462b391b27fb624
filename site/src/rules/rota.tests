const starters: Seven = [:bodnar, :szalai, :kertesz, :halasz, :rigo, :medve, :fodor]

// For the timekeeper: each seven that was written down in one second, in order.
pub fn sevens_written_at(rota: Rota, second: Int) -> List<Seven> {
  changes = rota.shifts.filter(shift => shift.from == second).map(shift => shift.seven)
  if second == 0 { [rota.starters] + changes } else { changes }
}

test "a substitute has the place from his second on" {
  var rota = Rota(starters)
  rota.substitute(100, :medve, :gulyas)
  expect rota.seven_at(99) == starters
  expect rota.seven_at(100) == [:bodnar, :szalai, :kertesz, :halasz, :rigo, :gulyas, :fodor]
}

test "a substitution that can't have happened is refused" {
  var rota = Rota(starters)
  rota.substitute(100, :medve, :gulyas)
  expect rota.substitute(99, :rigo, :lantos) fails Refusal.out_of_order
  expect rota.substitute(100, :medve, :lantos) fails Refusal.not_playing
  expect rota.substitute(100, :rigo, :gulyas) fails Refusal.already_playing
}

test "a player's last place is remembered while he rests" {
  var rota = Rota(starters)
  rota.substitute(100, :medve, :gulyas)
  rota.substitute(200, :szalai, :medve)
  expect rota.last_place(:medve, 150) == 5
  expect rota.last_place(:medve, 200) == 1
  expect rota.last_place(:gulyas, 99) is none
}
