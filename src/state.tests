// These tests break each rule in `State.rules` on purpose, which the commands never do.
import ./game { Game }
import ./sleds

fn state_with_game() -> (State, Text) {
  var state = State {}
  code = state.open_room()
  for family in ["Alder", "Birch", "Cedar"] {
    state.join(names.parse(family), Ticket(code, family))
  }

  _ = state.run(Ticket(code, "Alder"), :start, Moment.epoch())
  (state, code)
}

// Returns whether the rules allow this edit to a game that has just begun.
fn is_allowed(make_edit: fn(edit Game)) -> Bool {
  (before, code) = state_with_game()
  var after = copy before, tx = saved_state.fake_tx("", Moment.epoch())
  _ = after.rooms.update(code, room => make_edit(edit room.started_game()))
  saved_state.run_rules(before, after, edit tx)
  tx.broken_rule is none
}

fn give_first_sled(edit game: Game, keeper: sleds.Keeper) {
  name = game.sleds[0].name
  game.sled(name).pass_to(keeper, :fetched, 1905)
}

test "a sled is with someone who lives in its family, or in a real attic" {
  expect is_allowed(game => give_first_sled(edit game, :attic("Birch")))
  expect not is_allowed(game => give_first_sled(edit game, :attic("Dahl")))
  expect not is_allowed(game => give_first_sled(edit game, :owner("Nobody", "Alder")))
  expect not is_allowed(game => {
    give_first_sled(edit game, :owner(game.riders_of("Birch")[0].name, "Alder"))
  })
}

test "a sled can't be doubled, or lose its story" {
  expect not is_allowed(game => {
    name = game.sleds[0].name
    game.sled(name) = game.sleds[1]
  })

  expect not is_allowed(game => {
    name = game.sleds[0].name
    game.sled(name) = sleds.Sled(name, :attic("Alder"), 1905)
  })
}
