// Picks out the possessions that the coach is asking about. Every rate, ranking and comparison is
// made from a Sample, which is how even play is kept apart from play with an extra player.
import ./possessions { Possession }
import ./sheet { Situation }
import ./squad { Player }

pub type Mark = present | absent

// A player who has no mark may be in the water or out of it.
pub type Marks = Map<Player, Mark>

// With no `situation`, it's all play. That can be added up, but has no measure to be judged by.
pub type Sample { pub readonly situation: Situation?, pub readonly possessions: List<Possession> }
  claim every possession in @possessions { is_in(possession, @situation) }

pub fn Sample.new(all: [Possession], situation: Situation?) -> Sample {
  claim result.situation == situation
  claim result.possessions == all.filter(each => is_in(each, situation))

  Sample { situation, possessions: all.filter(each => is_in(each, situation)) }
}

pub fn is_in(possession: Possession, situation: Situation?) -> Bool {
  claim result == (situation is none or situation == possession.situation())

  wanted = situation else return true
  possession.situation() == wanted
}

// Whether all of this play had the same head count.
pub spec fn is_one_situation(play: [Possession]) -> Bool {
  every one in play {
    every other in play {
      one.water.lineup.size == other.water.lineup.size
        and one.water.opponents == other.water.opponents
    }
  }
}

pub fn fits(lineup: [Player], marks: Marks) -> Bool {
  claim result == every player, mark in marks {
    match mark {
      :present => lineup.has(player)
      :absent => not lineup.has(player)
    }
  }

  marks.all((player, mark) => lineup.has(player) == (mark == :present))
}

pub fn Sample.narrow(self, marks: Marks) -> Sample {
  claim result.situation == @situation
  claim result.possessions == @possessions.filter(each => fits(each.water.lineup, marks))

  Sample {
    situation: @situation,
    possessions: @possessions.filter(each => fits(each.water.lineup, marks)),
  }
}

// The situations that come up, from the most even to the least.
pub fn situations_in(all: [Possession]) -> List<Situation> {
  claim every possession in all { result.has(possession.situation()) }
  claim result.all_distinct(situation => situation)
  claim every situation in result { all.any(each => each.situation() == situation) }

  var found = List<Situation>()
  for possession in all {
    if not found.has(possession.situation()) { found.push(possession.situation()) }
  }

  found.sorted_by(each => ((each.ours - each.theirs).abs(), -each.ours, -each.theirs))
}
