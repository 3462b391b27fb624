// How figures and choices are put into words.
import ./choices { Choices }
import ./invent/season { Match }
import ./rules/events { quarter_seconds }
import ./rules/gaps { Gap }
import ./rules/measure { Ends, Measure }
import ./rules/rates { Warning }
import ./rules/sheet { Situation }
import ./rules/squad { Player }
import ./rules/tally { Tally }

pub fn duration(seconds: Int) -> Text { "{seconds / 60}:{(seconds % 60).zero_pad(2)}" }

// As on a scoreboard, the clock counts down each quarter.
pub fn game_clock(second: Int) -> Text {
  "Q{second / quarter_seconds + 1} {duration(quarter_seconds - second % quarter_seconds)}"
}

pub fn plain(figure: Int?) -> Text {
  if figure is some(number) { "{number}" } else { "–" }
}

pub fn signed(figure: Int?) -> Text {
  number = figure else return "–"
  if number > 0 { "+{number}" } else if number < 0 { "−{-number}" } else { "0" }
}

pub fn gap(found: Gap?) -> Text {
  if found is some(known) { "{signed(known.gain)} ±{known.margin}" } else { "–" }
}

pub fn rate(judged_by: Measure, total: Tally) -> Text {
  if judged_by == :net { signed(judged_by.rate(total)) } else { plain(judged_by.rate(total)) }
}

// The goals and possessions at those ends.
pub fn record(ends: Ends, total: Tally) -> Text {
  scored = "scored {total.ours.goals} in {total.ours.possessions}"
  conceded = "conceded {total.theirs.goals} in {total.theirs.possessions}"
  match ends {
    :attack => scored
    :defense => conceded
    :both => "{scored}, {conceded}"
  }
}

// Water polo leaves the goalkeepers out of the count.
pub fn head_count(situation: Situation) -> Text { "{situation.ours - 1} on {situation.theirs - 1}" }

// This follows a heading, as in "Lineups at 6 on 6".
pub fn during(situation: Situation?) -> Text {
  if situation is some(count) { "at {head_count(count)}" } else { "in all play" }
}

pub fn warning(found: Warning, situation: Situation?) -> Text {
  match found {
    :no_play if situation is some(count) => "This never happened at {head_count(count)}"
    :no_play => "This never happened"
    :too_few => "Too few possessions to judge by"
    :too_few_short_handed => "Too few short-handed attacks to judge by"
  }
}

pub fn situation_name(situation: Situation) -> Text {
  match situation.ours - situation.theirs {
    0 => "Even play"
    1 => "Extra player"
    -1 => "Player down"
    lead if lead > 0 => "{lead} extra"
    lead => "{-lead} down"
  }
}

pub fn match_title(played: Match) -> Text {
  "{played.round}. {played.opponent}, {played.final_score()}"
}

pub fn names(players: [Player]) -> Text {
  var surnames: List<Text> = players.map(player => "{player.surname}")
  last = surnames.pop() else return ""
  if surnames.is_empty() { last } else { "{surnames.join(", ")} and {last}" }
}

pub fn selection(chosen: Choices) -> Text {
  (present, absent) = (names(chosen.marked(:present)), names(chosen.marked(:absent)))
  match (present.is_empty(), absent.is_empty()) {
    (true, true) => "Whoever was in the water"
    (false, true) => "With {present}"
    (true, false) => "Without {absent}"
    (false, false) => "With {present}, without {absent}"
  }
}

expect duration(605) == "10:05"
expect [0, 479, 480].map(game_clock) == ["Q1 8:00", "Q1 0:01", "Q2 8:00"]
expect [signed(3), signed(0), signed(-3), signed(none)] == ["+3", "0", "−3", "–"]
expect names([:rigo, :medve, :fodor]) == "Rigó, Medve and Fodor"
