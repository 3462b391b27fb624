type HeadCount = Int where 1 <= it <= 7

fn read_address(address: Str) -> Choices {
  fields = address.replace("?", "").split('&').list().map(field => "{field}")
  from_address(
    name => fields.first_where(field => field.starts_with("{name}="))?.replace("{name}=", "")
      else ""
  )
}

test "any choices are read back from their address" (
  any_choices: Choices,
  ours: HeadCount,
  theirs: HeadCount,
) {
  chosen = Choices { ..any_choices, situation: Situation { ours, theirs } }
  expect read_address("{chosen.address()}") == chosen
}

test "all play is read back from its address, with any other choices" (any_choices: Choices) {
  chosen = Choices { ..any_choices, situation: none }
  expect "{chosen.address()}".contains("&play=all&")
  expect read_address("{chosen.address()}") == chosen
}

test "nonsense in an address is ignored" {
  expect read_address("?season=-1&match=23&play=7&in=0.14.x&pair=4.4&min=0") == Choices {}
  expect read_address(each("?play=8.7", "?play=7.0", "?play=everything", "?play=all.7", "?play="))
    == Choices {}
  expect read_address(each("?size=1", "?size=7", "?size=x", "?clear=x")) == Choices {}
}

test "any two head counts after play= are taken at their word" {
  expect read_address("?play=7.x.6").situation == Situation { ours: 7, theirs: 6 }
  expect read_address("?play=1.1").situation == Situation { ours: 1, theirs: 1 }
}

test "three clicks take a player in, out and back to unmarked" {
  var chosen = Choices {}
  chosen.click(:rigo)
  expect chosen.marked(:present) == [:rigo] and chosen.marked(:absent) == []
  chosen.click(:rigo)
  expect chosen.marked(:present) == [] and chosen.marked(:absent) == [:rigo]
  chosen.click(:rigo)
  expect chosen == Choices {}
}

test "a click on a unit marks its players in, another unmarks them, and the other marks stay" {
  var chosen = read_address("?in=4.13&out=9")
  chosen.click_unit([:halasz, :medve, :torok])
  expect chosen == read_address("?in=4.6.8.13&out=9")
  chosen.click_unit([:halasz, :medve, :torok])
  expect chosen == read_address("?in=13&out=9")
}

test "a click on a unit of two makes it the pair, whether it marks or unmarks them" {
  (before, after) = each(("", "3.12"), ("3.12", ""))
  var chosen = read_address("?in={before}")
  chosen.click_unit([:kertesz, :pinter])
  expect chosen == read_address("?in={after}&pair=3.12")
}
