import ./turn { Turn }

test "a sled scores for the family that has it now, and its parts only once it has raced" {
  var turn = Turn(1)
  var game = Game(["Alder", "Birch", "Cedar"], [], edit turn)
  expect standings(game).map(score => score.total()) == [2, 2, 2]

  sled = game.sleds_of("Alder")[1].name
  game.family("Cedar").ribbons = 3
  game.sled(sled).record_race("Ada", 1, 1905)
  game.sled(sled).pass_to(:attic("Birch"), :put_away, 1905)
  expect standings(game) == [
    Score { family: "Birch", ribbons: 0, history: 3, parts: 4 },
    Score { family: "Cedar", ribbons: 3, history: 2, parts: 0 },
    Score { family: "Alder", ribbons: 0, history: 1, parts: 0 },
  ]
  expect winners(standings(game)) == ["Birch"]

  game.family("Cedar").ribbons = 5
  expect winners(standings(game)) == ["Birch", "Cedar"]
}
