fn new_sled(name: Name) -> Sled { Sled(name, :owner("Ada", "Alder"), 1900) }

test "a part breaks at five wear, once, and its replacement isn't original" {
  var sled = new_sled("Comet")
  for _ in 0..4 { sled.knock(:left, 1901) }
  expect sled.broken_slots().is_empty()

  for _ in 0..3 { sled.knock(:left, 1902) }
  expect sled.broken_slots() == [:left]
  expect sled.story[1..] == [Memory { year: 1902, event: :broke(:left) }]

  sled.replace_part(:left, 1903)
  expect sled.part(:left).wear == 0 and not sled.is_original(:left) and sled.is_original(:right)
}

test "a borrowed part keeps its wear, and is original again when it goes home" {
  var comet = new_sled("Comet"), thistle = new_sled("Thistle")
  for _ in 0..3 { comet.knock(:back, 1901) }
  swap_parts(edit comet, edit thistle, :back, 1902)
  expect (comet.part(:back).wear, thistle.part(:back).wear) == (0, 3)
  expect not comet.is_original(:back) and not thistle.is_original(:back)

  thistle.mend(:back, 1903)
  swap_parts(edit thistle, edit comet, :back, 1904)
  expect comet.part(:back) == Part { original_of: "Comet", wear: 2 }
}

test "a sled doesn't continue another sled, or its own future" {
  earlier = new_sled("Comet")
  var later = copy earlier, other_life = copy earlier
  later.pass_to(:attic("Alder"), :put_away, 1930)
  other_life.pass_to(:attic("Birch"), :put_away, 1930)

  expect continues(earlier, later)
  expect not continues(later, earlier) and not continues(later, other_life)
  expect not continues(earlier, new_sled("Thistle"))
}
