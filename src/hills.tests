test "wear and weight change how a sled handles" {
  var sled = Sled("Comet", :attic("Alder"), 1900)
  expect handling(:ice, sled, 10) == Handling { limit: 14, speed: 0 }
  expect handling(:ice, sled, 11) == Handling { limit: 13, speed: 1 }

  for slot in [Slot.left, :left, :left, :right, :front, :back, :back] { sled.knock(slot, 1901) }
  expect handling(:ice, sled, 10) == Handling { limit: 13, speed: -2 }
}

test "a throw may reach the limit, and its fives and sixes wear the sled even in a spill" {
  tired = Handling { limit: 13, speed: -2 }
  expect run(:ice, tired, [6, 5, 2])
    == Run { yards: 11, has_spilled: false, knocks: [:right, :left] }
  expect run(:bumps, tired, [6, 5, 3])
    == Run { yards: 0, has_spilled: true, knocks: [:back, :front] }
  expect run(:ice, tired, [1]) == Run { yards: 0, has_spilled: false, knocks: [] }
}

test "the odds that players are shown" {
  handling = Handling { limit: 11, speed: 0 }
  expect spill_percent(handling, 1) == 0
  expect spill_percent(handling, 2) == 3   // 1 in 36
  expect spill_percent(handling, 3) == 38  // 81 in 216
  expect spill_percent(handling, 4) == 76  // 986 in 1,296
}

test "a spill that takes three sixes is shown as a risk" {
  big_child = handling(:meadow, Sled("Comet", :attic("Alder"), 1900), 11)
  expect run(:meadow, big_child, [6, 6, 6]).has_spilled
  expect spill_percent(big_child, 3) == 1  // 1 in 216
}

fn every_throw(count: Int) -> List<List<Die>> {
  if count == 0 { return [[]] }
  faces: List<Die> = [1, 2, 3, 4, 5, 6]
  every_throw(count - 1).flat_map(throw => faces.map(face => throw + [face]))
}

// The limits run from one that every throw is over to one that none is.
test "the odds are within a point of the truth, and only a certainty is shown as 0% or 100%" {
  handling = Handling { limit: each(0..=24), speed: 0 }
  count: DiceCount = each(1, 2, 3, 4)
  throws = every_throw(count)
  spills = throws.count(throw => run(:meadow, handling, throw).has_spilled)

  shown = spill_percent(handling, count)
  expect (shown * throws.size - 100 * spills).abs() < throws.size
  expect (shown == 0) == (spills == 0)
  expect (shown == 100) == (spills == throws.size)
}

expect [30, 12, 30, 0].map(yards => place_of(yards, [30, 12, 30, 0])) == [1, 3, 1, 4]

test "a hill has three different stretches" (seed: Int) {
  var dice = random.new(seed)
  expect Set.of(random_hill(edit dice)).size == 3
}
