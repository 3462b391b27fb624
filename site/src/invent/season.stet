// An invented league season, home and away against each of eleven invented clubs.
import random
import ./game
import ../rules/events { match_seconds }
import ../rules/possessions { Possession }
import ../rules/sheet { Sheet }

const opponents: List<(Text, F64)> = [
  ("Balatoni Harcsák", 0.0),
  ("Dunakanyari Hódok", 0.04),
  ("Mátrai Pisztrángok", -0.04),
  ("Körösi Csukák", 0.07),
  ("Hortobágyi Darvak", -0.02),
  ("Velencei Kócsagok", 0.02),
  ("Rábaparti Rákok", -0.06),
  ("Zempléni Jégmadarak", 0.09),
  ("Fertői Gémek", 0.0),
  ("Mecseki Gőték", -0.03),
  ("Drávai Süllők", 0.05),
]

const rounds = 2 * opponents.size

pub type Round = Int where 1 <= it <= rounds
pub data Match { key round: Round, opponent: Text, sheet: Sheet, possessions: List<Possession> }

// The same number always gives the same season.
pub fn invent(number: Int) -> List<Match> {
  List.filled_by(rounds, index => invent_match(number, index + 1))
}

fn invent_match(number: Int, round: Round) -> Match {
  (opponent, strength) = opponents[(round - 1) % opponents.size]
  sheet = game.play(
    random.stream(number, round),
    if round % 4 == 3 { :somogyi } else { :bodnar },
    strength,
  )
  Match { round, opponent, possessions: possessions.rebuild(sheet, round), sheet }
}

pub fn Match.final_score(self) -> Text {
  "{@sheet.score_at(:us, match_seconds - 1)}–{@sheet.score_at(:them, match_seconds - 1)}"
}
