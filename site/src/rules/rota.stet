// Who holds each of the team's seven places as a match goes on. A player can hold a place without
// being in the water, since an exclusion leaves the place empty for a while.
import ./squad { Player }

pub const team_size = 7

pub type Seven = List<Player> where it.size == team_size and are_distinct(it)
pub type Refusal = out_of_order | not_playing | already_playing

type Shift { from: Int, seven: Seven }

pub type Rota { starters: Seven, shifts: List<Shift> }

fn are_distinct(players: [Player]) -> Bool {
  every later in 0..players.size {
    every earlier in 0..later { players[earlier] != players[later] }
  }
}

pub fn Rota.new(take starters: Seven) -> Rota {
  claim every second: Int { result.seven_at(second) == starters }
  claim every player: Player {
    every second: Int { result.last_place(player, second) == starters.find(player) }
  }

  Rota { starters, shifts: [] }
}

pub fn Rota.seven_at(self, second: Int) -> Seven {
  if @shifts.last_where(shift => shift.from <= second) is some(shift) {
    shift.seven
  } else {
    @starters
  }
}

// The substitute has the place from the start of `second`.
pub fn Rota.substitute(edit self, second: Int, leaving: Player, entering: Player) {
  // It's only refused if it can't have happened.
  claim succeeds
    == ((old @seven_at(second)).has(leaving)
      and not (old @seven_at(second)).has(entering)
      and every shift in old @shifts { shift.from <= second })

  claim if fails { identical(self, old self) }
  claim if succeeds {
    @seven_at(second).has(entering) and not @seven_at(second).has(leaving)
  }

  // He takes just that place, and keeps it until there's another substitution.
  claim if succeeds {
    every later: Int {
      every place in 0..team_size {
        holder = (old @seven_at(second))[place]
        later < second
          or @seven_at(later)[place] == if holder == leaving { entering } else { holder }
      }
    }
  }

  claim every earlier: Int {
    earlier >= second or @seven_at(earlier) == old @seven_at(earlier)
  }

  // The player who leaves is remembered by the place that he had.
  claim every player: Player {
    every moment: Int {
      if moment < second or player != entering {
        @last_place(player, moment) == old @last_place(player, moment)
      }
    }
  }

  if @shifts.any(shift => shift.from > second) { fail Refusal.out_of_order }
  var seven: List<Player> = @seven_at(second)
  place = seven.find(leaving) else fail Refusal.not_playing
  if seven.has(entering) { fail Refusal.already_playing }
  seven[place] = entering

  // allow(slow-guard): There are only seven players to compare.
  @shifts.push(Shift { from: second, seven })
}

// The place that a player holds at `second`, or else the one that he held last.
pub fn Rota.last_place(self, player: Player, second: Int) -> Size? {
  claim if @seven_at(second).has(player) { result == @seven_at(second).find(player) }
  claim if result is some(place) { place < team_size }

  // Only someone who hasn't played yet has no place.
  claim every earlier: Int {
    if earlier <= second and @seven_at(earlier).has(player) { result is not none }
  }

  if @shifts.last_where(shift => shift.from <= second and shift.seven.has(player)) is some(shift) {
    shift.seven.find(player)
  } else {
    @starters.find(player)
  }
}
