type HeadCount = Int where 1 <= it <= 7

fn read_address(address: Str) -> Choices {
  fields = address.replace("?", "").split('&').list().map(field => "{field}")
  from_address(
    name => fields.first_where(field => field.starts_with("{name}="))?.replace("{name}=", "")
      else ""
  )
}

test "any choices are read back from their address" (
  any_choices: Choices,
  ours: HeadCount,
  theirs: HeadCount,
) {
  chosen = Choices { ..any_choices, situation: Situation { ours, theirs } }
  expect read_address("{chosen.address()}") == chosen
}

test "nonsense in an address is ignored" {
  expect read_address("?season=-1&match=23&play=7&in=0.14.x&pair=4.4&min=0") == Choices {}
  expect read_address(each("?play=8.7", "?play=7.0")) == Choices {}
}

test "three clicks take a player in, out and back to unmarked" {
  var chosen = Choices {}
  chosen.click(:rigo)
  expect chosen.marked(:present) == [:rigo] and chosen.marked(:absent) == []
  chosen.click(:rigo)
  expect chosen.marked(:present) == [] and chosen.marked(:absent) == [:rigo]
  chosen.click(:rigo)
  expect chosen == Choices {}
}
