// Who holds each of the team's seven places as a match goes on. A player can hold a place without
// being in the water, since an exclusion leaves the place empty for a while.
import ./squad { Player }

pub const team_size = 7

pub type Seven = List<Player> where it.size == team_size and are_distinct(it)
pub type Refusal = out_of_order | not_playing | already_playing

type Shift { from: Int, seven: Seven }

pub type Rota { starters: Seven, shifts: List<Shift> }

fn are_distinct(players: [Player]) -> Bool {
  every later in 0..players.size {
    every earlier in 0..later { players[earlier] != players[later] }
  }
}

pub fn Rota.new(take starters: Seven) -> Rota {
  claim every second: Int { result.seven_at(second) == starters }

  Rota { starters, shifts: [] }
}

pub fn Rota.seven_at(self, second: Int) -> Seven {
  if @shifts.last_where(shift => shift.from <= second) is some(shift) {
    shift.seven
  } else {
    @starters
  }
}

// The substitute has the place from the start of `second`.
pub fn Rota.substitute(edit self, second: Int, leaving: Player, entering: Player) {
  claim if fails { identical(self, old self) }
  claim if succeeds {
    @seven_at(second).has(entering) and not @seven_at(second).has(leaving)
  }

  claim every earlier: Int {
    earlier >= second or @seven_at(earlier) == old @seven_at(earlier)
  }

  if @shifts.any(shift => shift.from > second) { fail Refusal.out_of_order }
  var seven: List<Player> = @seven_at(second)
  place = seven.find(leaving) else fail Refusal.not_playing
  if seven.has(entering) { fail Refusal.already_playing }
  seven[place] = entering

  // allow(slow-guard): There are only seven players to compare.
  @shifts.push(Shift { from: second, seven })
}

// The place that a player holds at `second`, or else the one that he held last.
pub fn Rota.last_place(self, player: Player, second: Int) -> Size? {
  for shift in reverse @shifts {
    if shift.from <= second and shift.seven.has(player) { return shift.seven.find(player) }
  }

  @starters.find(player)
}
