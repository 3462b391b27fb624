// The page's state. The address holds the choices, and everything else follows from them.
import router
import ./choices { Choices }
import ./invent/season
import ./rules/measure
import ./rules/sample { Sample }
import ./rules/tally { Tally }

pub live chosen = choices.from_address(name => router.query(name) else "")

// The slow work below reads these, so that it's only done again when its own choice changes.
live season_number = @chosen.season
live round = @chosen.round
pub live minimum = @chosen.minimum

// It's none on all play, which is added up and never judged.
pub live situation = @chosen.situation

pub live matches = season.invent(@season_number)

pub live possessions = @matches
  .filter(played => @round is none or @round == played.round)
  .flat_map(played => played.possessions)

pub live ends = measure.ends_shown(@situation)

// The play of the chosen tab, and the part of it that fits the marks.
pub live whole = Sample(@possessions, @situation)
pub live selected = @whole.narrow(@chosen.marks)
pub live whole_tally = Tally(@whole.possessions)
pub live selected_tally = Tally(@selected.possessions)

// Changes that are part of one `drag` make a single step in the browser's history.
pub fn choose(change: fn(edit Choices), drag: Str = "") {
  var next = copy @chosen
  change(edit next)
  router.step(next.address(), name: drag)
}
