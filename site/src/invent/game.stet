// Plays out one invented match, and writes down only what a scorer's table would.
import random { Rng }
import ./shooting
import ./talent
import ../rules/events { Exclusion, Shot, Side, Turn, Who, quarter_seconds }
import ../rules/rota { Rota }
import ../rules/sheet { Sheet, Water }
import ../rules/squad { Player, Role }

// The coach has a few favorite sixes, so that some lineups play enough to be ranked.
const sixes: List<List<Player>> = [
  [:szalai, :fodor, :halasz, :rigo, :medve, :kertesz],
  [:revesz, :fodor, :lantos, :pinter, :gulyas, :torok],
  [:szalai, :revesz, :rigo, :lantos, :medve, :torok],
  [:szalai, :revesz, :halasz, :pinter, :gulyas, :kertesz],
  [:revesz, :fodor, :halasz, :lantos, :medve, :torok],
  [:szalai, :fodor, :rigo, :lantos, :gulyas, :kertesz],
]

const opposing_roles: List<Role> = [:wing, :guard, :driver, :driver, :center, :wing]

// `strength` is added to the chance that the opponents' shots go in.
type Game { rng: Rng, sheet: Sheet, strength: F64, clock: Int = 0 }

pub fn play(take rng: Rng, keeper: Player, strength: F64) -> Sheet {
  // allow(slow-guard): There are only seven players to compare.
  var game = Game { rng, strength, sheet: Sheet { rota: Rota(sixes[0] + [keeper]) } }
  for quarter in 1..=4 { game.play_quarter(quarter * quarter_seconds) }
  game.sheet
}

fn Game.play_quarter(edit self, end: Int) {
  var side: Side = if @rng.chance(0.5) { :us } else { :them }
  var is_stoppage = true
  while @clock < end {
    @sheet.turns.push(Turn { second: @clock, side })
    if @clock > 0 and @rng.chance(if is_stoppage { 0.6 } else { 0.05 }) { @change_lineup() }
    is_stoppage = @attack(side, end)
    side = side.other()
  }

  @clock = end
}

// Plays until the side loses the ball or the quarter ends, and says whether it scored.
fn Game.attack(edit self, side: Side, end: Int) -> Bool {
  @clock += @rng.between(11, 24)
  while @clock < end {
    water = @sheet.water_at(@clock)
    extra = extra_players(water, side)
    if @rng.chance(exclusion_chance(extra)) {
      @exclude(side.other(), water)
    } else if @rng.chance(if extra > 0 { 0.08 } else { 0.27 }) {
      return false
    } else {
      if @shoot(side, water) { return true }
      has_rebound = @rng.chance(0.15)
      if not has_rebound { return false }
    }

    // A side that already had an extra player hurries, before that exclusion runs out.
    @clock += if extra > 0 { @rng.between(2, 5) } else { @rng.between(6, 18) }
  }

  false
}

fn extra_players(water: Water, side: Side) -> Int {
  ours = water.lineup.size - water.opponents
  if side == :us { ours } else { -ours }
}

table exclusion_chance(extra_players: Int) -> F64 {
  0    => 0.26
  1    => 0.03
  else => 0.0
}

// Most exclusions come from the wrestling in front of the goal.
table foul_weight(role: Role) -> F64 {
  :keeper => 0.0
  :guard  => 3.5
  else    => 1.0
}

fn Game.exclude(edit self, side: Side, water: Water) {
  if side == :them {
    @sheet.exclusions.push(Exclusion { second: @clock, who: :theirs })
    return
  }

  index = @rng.weighted(water.lineup.map(player => foul_weight(player.role))) else return
  player = water.lineup[index]
  @sheet.exclusions.push(Exclusion { second: @clock, who: :ours(player) })
  if not @sheet.has_fouled_out(player, @clock) { return }
  bench = @bench()
  if @rng.choice(bench) is some(substitute) { @substitute(player, substitute) }
}

// Takes a shot, which uses up a second, and says whether it went in.
fn Game.shoot(edit self, side: Side, water: Water) -> Bool {
  (who, role) = @pick_shooter(side, water) else return false
  extra = extra_players(water, side)
  from = shooting.spot(edit @rng, role, extra > 0)
  var chance = shooting.chance_from(from) + 0.13 * F64(extra) + talent.edge(water.lineup, side)
  if side == :them { chance += @strength }
  outcome = shooting.outcome(edit @rng, chance)
  aim = shooting.aim(edit @rng, outcome)
  @sheet.shots.push(Shot { second: @clock, who, from, aim, outcome })
  @clock += 1
  outcome == :goal
}

fn Game.pick_shooter(edit self, side: Side, water: Water) -> (Who, Role)? {
  if side == :them { return (:theirs, try @rng.choice(opposing_roles)) }
  player = try @rng.choice(water.lineup.filter(each => each.role != :keeper))
  (:ours(player), player.role)
}

// Sends in one of the favorite sixes, and sometimes varies it by a player.
fn Game.change_lineup(edit self) {
  six = sixes[@rng.below(sixes.size)]
  var leaving = @field_players().filter(player => not six.has(player))
  for entering in @bench().filter(player => six.has(player)) {
    if leaving.pop() is some(player) { @substitute(player, entering) }
  }

  if @rng.chance(0.4) { @swap_like_for_like() }
}

fn Game.swap_like_for_like(edit self) {
  (playing, bench) = (@field_players(), @bench())
  leaving = @rng.choice(playing) else return
  entering = @rng.choice(bench.filter(player => player.role == leaving.role)) else return
  @substitute(leaving, entering)
}

fn Game.field_players(self) -> List<Player> {
  @sheet.rota.seven_at(@clock).filter(player => player.role != :keeper)
}

// The field players who may be sent in now. One who was replaced during his exclusion has to serve
// the rest of it first.
fn Game.bench(self) -> List<Player> {
  playing = @field_players()
  Player.all.filter(player => {
    player.role != :keeper
      and not playing.has(player)
      and not @sheet.is_excluded(player, @clock)
      and not @sheet.has_fouled_out(player, @clock)
  })
}

fn Game.substitute(edit self, leaving: Player, entering: Player) {
  @sheet.rota.substitute(@clock, leaving, entering) catch _ {
    panic("a substitute is always taken from the bench")
  }
}
