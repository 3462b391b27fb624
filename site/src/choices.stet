// What the coach has chosen to look at. It's kept in the address, so that Back undoes a click and
// a link shows someone else the same thing.
import ./invent/season { Round }
import ./rules/pairs { Pair }
import ./rules/rota { team_size }
import ./rules/sample { Mark, Marks }
import ./rules/sheet { Situation }
import ./rules/squad { Player }
import ./rules/units { UnitSize }

pub const lowest_minimum = 5
pub const highest_minimum = 60

pub type ChosenMinimum = Int where lowest_minimum <= it <= highest_minimum

// With no `round`, the whole season is shown. With no `situation`, all play is, and with no
// `unit_size`, whole lineups are.
pub data Choices {
  season: u16 = 1,
  round: Round? = none,
  situation: Situation? = sheet.even_play,
  marks: Marks = Map(),
  pair: Pair = Pair { first: :halasz, second: :medve },
  minimum: ChosenMinimum = 15,
  unit_size: UnitSize? = none,
  only_clear_units: Bool = false,
}

// Each click on a player moves him on from unmarked to present, to absent and back to unmarked.
pub fn Choices.click(edit self, player: Player) {
  match @marks.get(player) {
    none => @marks[player] = :present
    some(:present) => @marks[player] = :absent
    some(:absent) => _ = @marks.swap_remove(player)
  }
}

// A click on a unit marks its players in, or unmarks them if they all are.
pub fn Choices.click_unit(edit self, players: [Player]) {
  if @are_marked_in(players) {
    @marks.retain((player, _) => not players.has(player))
  } else {
    @marks = units.marked_in(players, @marks)
  }

  if players is [first, second] { @pair = Pair { first, second } }
}

pub fn Choices.are_marked_in(self, players: [Player]) -> Bool {
  players.all(player => @marks.get(player) == :present)
}

pub fn Choices.marked(self, mark: Mark) -> List<Player> {
  Player.all.filter(player => @marks.get(player) == mark)
}

pub fn Choices.address(self) -> Href {
  round = if @round is some(number) { "{number}" } else { "all" }
  play = if @situation is some(count) { "{count.ours}.{count.theirs}" } else { "all" }
  (present, absent) = (write_caps(@marked(:present)), write_caps(@marked(:absent)))
  pair = write_caps([@pair.first, @pair.second])
  size = if @unit_size is some(number) { "{number}" } else { "all" }
  clear = Int(@only_clear_units)
  "?season={@season}&match={round}&play={play}&in={present}&out={absent}&pair={pair}&min={@minimum}&size={size}&clear={clear}"
}

// Whatever is missing from the address, or makes no sense, keeps its default.
pub fn from_address(query: fn(Str) -> Text) -> Choices {
  var chosen = Choices { only_clear_units: query("clear") == "1" }
  if query("season").to_int() is some(number) { chosen.season = u16.of(number) else chosen.season }
  if query("match").to_int() is some(number) { chosen.round = Round.of(number) }
  if query("size").to_int() is some(number) { chosen.unit_size = UnitSize.of(number) }
  if query("min").to_int() is some(number) {
    chosen.minimum = ChosenMinimum.of(number) else chosen.minimum
  }

  if query("play") == "all" { chosen.situation = none }
  if read_numbers(query("play")) is [ours, theirs]
      and is_head_count(ours)
      and is_head_count(theirs) {
    chosen.situation = Situation { ours, theirs }
  }

  if read_caps(query("pair")) is [first, second] and first != second {
    chosen.pair = Pair { first, second }
  }

  for player in read_caps(query("out")) { chosen.marks[player] = :absent }
  for player in read_caps(query("in")) { chosen.marks[player] = :present }
  chosen
}

fn is_head_count(number: Int) -> Bool { 1 <= number <= team_size }
fn write_caps(players: [Player]) -> Text { players.map(player => "{player.cap}").join(".") }
fn read_caps(text: Str) -> List<Player> { read_numbers(text).filter_map(squad.with_cap) }
fn read_numbers(text: Str) -> List<Int> { text.split('.').list().filter_map(word => word.to_int()) }
