// Works out what the page ought to show, from the score sheets and the timekeeper alone. It calls
// none of the page's own sums, filters or words, so that a slip in one can't be in both.
//
// The fixed figures in the other tests change if invent/ does. To check one, ask for it here. This
// prints the time and counts at `?play=all&match=1&out=9`, which start with 9:53:
//
//     stet eval site/src/reckoning.tests <<'END'
//     var chosen = Choices { situation: none, round: 1 }; chosen.marks[:lantos] = :absent
//       play = marked(Book(chosen.season).in_situation(chosen), chosen)
//         (minutes(seconds(play)), record(play, chosen))
//     END
import ./choices { Choices }
import ./invent/season
import ./rules/events { Shot, Side }
import ./rules/possessions { Possession }
import ./rules/sheet { Sheet }
import ./rules/squad { Player }
import ./rules/timekeeper { note_possessions }

// One season's score sheets in order, and the timekeeper's notes on them.
pub data Book { sheets: List<Sheet>, notes: List<Possession> }

pub fn Book.new(number: Int) -> Book {
  sheets = season.invent(number).map(played => played.sheet)
  var notes = List<Possession>()
  for index, sheet in sheets { notes.append(note_possessions(sheet, index + 1)) }
  Book { sheets, notes }
}

pub fn Book.in_matches(self, chosen: Choices) -> List<Possession> {
  @notes.filter(each => (chosen.round else each.round) == each.round)
}

pub fn Book.in_situation(self, chosen: Choices) -> List<Possession> {
  wanted = chosen.situation else return @in_matches(chosen)
  @in_matches(chosen).filter(each => {
    each.water.lineup.size == wanted.ours and each.water.opponents == wanted.theirs
  })
}

// The play that fits the marks, apart from any on the `ignored` players.
pub fn marked(play: [Possession], chosen: Choices, ignored: [Player] = []) -> List<Possession> {
  var kept: List<Possession> = play
  for player, mark in chosen.marks {
    if ignored.has(player) { continue }
    kept.retain(each => each.water.lineup.has(player) == (mark == :present))
  }

  kept
}

pub fn seconds(play: [Possession]) -> Int { play.sum(each => each.to - each.from) }
pub fn chances(play: [Possession], side: Side) -> Int { play.count(each => each.side == side) }

// These go by who the sheet says took them, where the page goes by who had the ball.
pub fn shots(play: [Possession], side: Side) -> List<Shot> {
  play.flat_map(each => each.shots).filter(shot => (shot.who == :theirs) == (side == :them))
}

pub fn goals(play: [Possession], side: Side) -> Int {
  shots(play, side).count(shot => shot.outcome == :goal)
}

// Those who shot, with their goals and shots, or who kept goal against `:them`, with their saves
// and shots on target. They're in the page's order.
pub fn credits(play: [Possession], side: Side) -> List<Text> {
  var counts = Map<Player, (Int, Int)>()
  for each in play {
    for shot in shots([each], side) {
      (player, is_made) = match shot.who {
        :ours(shooter) => (shooter, shot.outcome == :goal)
        :theirs if shot.outcome is :missed | :blocked => continue
        :theirs => (
          if each.water.lineup.has(:bodnar) { Player.bodnar } else { :somogyi },
          shot.outcome == :saved,
        )
      }

      (made, out_of) = counts.get(player) else (0, 0)
      counts[player] = (made + Int(is_made), out_of + 1)
    }
  }

  counts.keys()
    .sorted_by(player => (-counts[player].0, counts[player].1, player.cap))
    .map(player => "{caps([player])} {counts[player].0}/{counts[player].1}")
}

pub fn percent(part: Int, whole: Int) -> Int? {
  if whole == 0 { return none }
  100 * part / whole + if 2 * (100 * part % whole) >= whole { 1 } else { 0 }
}

pub fn rate(play: [Possession], side: Side) -> Int? {
  percent(goals(play, side), chances(play, side))
}

pub fn net_rate(play: [Possession]) -> Int? {
  (ours, theirs) = (chances(play, :us), chances(play, :them))
  if ours == 0 or theirs == 0 { return none }
  lead = goals(play, :us) * theirs - goals(play, :them) * ours
  (F64(100 * lead) / F64(ours * theirs)).round().to_int()
}

// The goals scored less the goals conceded, if there was any play.
pub fn goal_difference(play: [Possession]) -> Int? {
  if play.is_empty() { none } else { goals(play, :us) - goals(play, :them) }
}

// The sides whose attacks the chosen situation is judged by. All play shows both.
pub fn ends(chosen: Choices) -> List<Side> {
  situation = chosen.situation else return [:us, :them]
  lead = situation.ours - situation.theirs
  if lead > 0 { [:us] } else if lead < 0 { [:them] } else { [:us, :them] }
}

pub fn is_enough(play: [Possession], chosen: Choices) -> Bool {
  ends(chosen).all(side => chances(play, side) >= chosen.minimum)
}

// Higher is better. It's none on all play, or if there are too few possessions to judge by.
pub fn worth(play: [Possession], chosen: Choices) -> Int? {
  if chosen.situation is none or not is_enough(play, chosen) { return none }
  [side] = ends(chosen) else return net_rate(play)
  (try rate(play, side)) * if side == :us { 1 } else { -1 }
}

// The chosen pair's play together, with the first alone, with the second alone and with neither.
pub fn four_ways(whole: [Possession], chosen: Choices) -> List<List<Possession>> {
  (first, second) = (chosen.pair.first, chosen.pair.second)
  play = marked(whole, chosen, ignored: [first, second])
  [(true, true), (true, false), (false, true), (false, false)].map(wanted => {
    play.filter(each => (each.water.lineup.has(first), each.water.lineup.has(second)) == wanted)
  })
}

// Agresti and Coull's 95% margin, per 100, for a figure that's made from these sides' rates in
// each of these `parts` of the play.
pub fn luck(parts: [List<Possession>], sides: [Side]) -> F64 {
  var variance = 0.0
  for play in parts {
    for side in sides {
      (hits, misses) = (goals(play, side) + 2, chances(play, side) - goals(play, side) + 2)
      variance += F64(hits * misses) / F64((hits + misses).pow(3))
    }
  }

  196.0 * variance.sqrt()
}

// How much better the play with `both` was than that with `one`, and the margin for luck.
pub fn gap(both: [Possession], one: [Possession], chosen: Choices) -> (Int, Int)? {
  gain = (try worth(both, chosen)) - (try worth(one, chosen))
  (gain, luck([both, one], ends(chosen)).round().to_int() else panic("a margin is a number"))
}

// What's said under the four ways, and the class that colors it, if any.
pub fn verdict(parts: [List<Possession>], chosen: Choices) -> (Text, Text) {
  if chosen.situation is none {
    return (
      "All play mixes situations, so pairs aren't judged here. Pick a situation to compare them.",
      "",
    )
  }

  [(first, first_luck), (second, second_luck)] = parts[1..=2].filter_map(
    one => gap(parts[0], one, chosen)
  ) else return ("These two have too few possessions together, or too few apart, to be judged.", "")

  (ending, color) = if first * second <= 0 {
    ("That shows neither a partnership nor a clash.", "")
  } else if first.abs() <= first_luck or second.abs() <= second_luck {
    ("Luck could explain at least one of those gaps.", "")
  } else {
    ("Both gaps are more than luck usually explains.", if first > 0 { "better" } else { "worse" })
  }

  var said = "With both, the team is"
  for (gain, player) in [(first, chosen.pair.first), (second, chosen.pair.second)] {
    if player == chosen.pair.second { said.add(", and") }
    if gain != 0 { said.add(" {gain.abs()}") }
    if gain != 0 and not said.contains("per 100") {
      said.add(if gain.abs() == 1 { " goal per 100" } else { " goals per 100" })
    }

    said.add(if gain == 0 { " level" } else if gain > 0 { " better than" } else { " worse than" })
    said.add(" with {player.surname} alone")
  }

  ("{said}. {ending}", color)
}

pub data UnitNotes {
  players: List<Player>,
  play: List<Possession>,
  rank: Int?,
  gaps: List<(Int, Int)?>,
}

// The units that fit the marks, in the table's order.
pub fn units_of(size: Int, whole: [Possession], chosen: Choices) -> List<UnitNotes> {
  field = Player.all.filter(player => player != :bodnar and player != :somogyi)
  required = field.filter(player => chosen.marks.get(player) == :present)
  narrowed = marked(whole, chosen, ignored: required)
  var found = List<UnitNotes>()
  for bits in 0..(1 << 13) {
    players = Player.all.filter(player => ((bits >> Int(player)) & 1) == 1)
    if players.size != size or not players.all(player => field.has(player)) { continue }
    near = narrowed.filter(each => players.count(player => not each.water.lineup.has(player)) <= 1)
    play = near.filter(each => players.all(player => each.water.lineup.has(player)))
    if play.is_empty() { continue }
    gaps = players.map(
      player => gap(play, near.filter(each => not each.water.lineup.has(player)), chosen)
    )
    found.push(UnitNotes { players, play, rank: none, gaps })
  }

  worths = found.filter_map(unit => worth(unit.play, chosen))
  for edit unit in found {
    unit.rank = worth(unit.play, chosen).map(own => 1 + worths.count(other => other > own))
  }

  found
    .filter(unit => required.all(player => unit.players.has(player)))
    .sorted_by(
      unit => (
        unit.rank else worths.size + 1,
        -seconds(unit.play),
        unit.players.map(player => player.cap),
      )
    )
}

pub fn UnitNotes.verdict(self) -> Text {
  known = @gaps.filter_map(each => each)
  if known.size < @players.size { return "–" }
  lean = known.sum(((gain, _)) => gain.clamp(-1, 1))
  if lean.abs() < known.size { return "Neither" }
  if known.any(((gain, margin)) => gain.abs() <= margin) { return "Could be luck" }
  if lean > 0 { "Partnership" } else { "Clash" }
}

// The rate that the chosen situation is judged by.
pub fn judged_rate(play: [Possession], chosen: Choices) -> Int? {
  if ends(chosen) is [side] { rate(play, side) } else { net_rate(play) }
}

// That rate, as it's written.
pub fn headline(play: [Possession], chosen: Choices) -> Text {
  if ends(chosen) is [side] { figure(rate(play, side)) } else { with_sign(net_rate(play)) }
}

pub fn record(play: [Possession], chosen: Choices) -> Text {
  ends(chosen)
    .map(side => {
      "{if side == :us { "scored" } else { "conceded" }} {goals(play, side)} in {chances(play, side)}"
    })
    .join(", ")
}

pub fn score(sheet: Sheet, second: Int) -> Text {
  scored = sheet.shots.filter(shot => shot.outcome == :goal and shot.second <= second)
  "{scored.count(shot => shot.who != :theirs)}–{scored.count(shot => shot.who == :theirs)}"
}

pub fn caps(players: [Player]) -> Text {
  players.map(player => "{player.cap} {player.surname}").join(" ")
}

pub fn minutes(total: Int) -> Text { "{total / 60}:{total % 60 / 10}{total % 10}" }
pub fn figure(number: Int?) -> Text { number.map(known => "{known}") else "–" }

pub fn with_sign(number: Int?) -> Text {
  if (number else 0) > 0 { "+" + figure(number) } else { figure(number).replace("-", "−") }
}

pub fn in_goals(number: Int?) -> Text {
  match number {
    none => "–"
    some(1) | some(-1) => "{with_sign(number)} goal"
    else => "{with_sign(number)} goals"
  }
}
