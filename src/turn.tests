test "each seat's lots differ from the dice, and from every other seat's" (seed: Int) {
  turn = Turn(seed)
  var generators = List.filled_by(5, seat => turn.lots(seat)) + [turn.dice], draws = Set<u64>()
  for edit generator in generators { draws.add(generator.next()) }

  expect draws.size == 6
}
