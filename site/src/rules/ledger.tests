import ./fixtures { short_match_possessions }
import ./sheet

test "a total is that of the possessions themselves" {
  play = Sample(short_match_possessions(), sheet.even_play)
  ledger = Ledger(play)
  expect ledger.total([]) == Tally(play.possessions)
  expect ledger.total([:szalai, :medve]) == Tally(play.possessions.filter(each => each.has(:medve)))
  expect ledger.total([:szalai, :medve], missing: :medve)
    == Tally(play.possessions.filter(each => each.has(:gulyas)))
  expect ledger.total([:medve, :gulyas]) == Tally([])
}
