// These tests break each rule in `State.rules` on purpose, which the commands never do.
import ./game { Game }
import ./sleds

fn state_with_game() -> (State, Text) {
  var state = State {}
  code = state.open_room(Moment.epoch())
  for family in ["Alder", "Birch", "Cedar"] {
    state.join(names.parse(family), Ticket(code, family), Moment.epoch())
  }

  _ = state.run(Ticket(code, "Alder"), :start, Moment.epoch())
  (state, code)
}

// Returns whether the rules allow this edit to a game that has just begun.
fn is_allowed(make_edit: fn(edit Game)) -> Bool {
  (before, code) = state_with_game()
  var after = copy before, tx = saved_state.fake_tx("", Moment.epoch())
  _ = after.rooms.update(code, room => make_edit(edit room.started_game()))
  saved_state.run_rules(before, after, edit tx)
  tx.broken_rule is none
}

fn give_first_sled(edit game: Game, keeper: sleds.Keeper) {
  name = game.sleds[0].name
  game.sled(name).pass_to(keeper, :fetched, 1905)
}

test "a sled is with someone who lives in its family, or in a real attic" {
  expect is_allowed(game => give_first_sled(edit game, :attic("Birch")))
  expect not is_allowed(game => give_first_sled(edit game, :attic("Dahl")))
  expect not is_allowed(game => give_first_sled(edit game, :owner("Nobody", "Alder")))
  expect not is_allowed(game => {
    give_first_sled(edit game, :owner(game.riders_of("Birch")[0].name, "Alder"))
  })
}

test "a sled can't be doubled, or lose its story" {
  expect not is_allowed(game => {
    name = game.sleds[0].name
    game.sled(name) = game.sleds[1]
  })

  expect not is_allowed(game => {
    name = game.sleds[0].name
    game.sled(name) = sleds.Sled(name, :attic("Alder"), 1905)
  })
}

test "a game can't be removed until it's abandoned, and then its news goes too" {
  (before, code) = state_with_game()
  days = each(30, 31)
  var after = copy before, tx = saved_state.fake_tx("", Moment.epoch() + 24h * days)
  after.remove_room(code)
  saved_state.run_rules(before, after, edit tx)
  expect (tx.broken_rule is none) == (days == 31) and after.news.size() == 0
}

test "only a room's latest news is kept" {
  (fresh, code) = state_with_game()
  var state = fresh
  for n in 1..=600 {
    _ = state.run(Ticket(code, "Alder"), :say("{n}"), Moment.epoch())
  }

  kept = state.news_from(code, 0)
  expect kept.size == 500 and kept[0] == "[Alder] 101" and kept[499] == "[Alder] 600"
}

test "a full server opens no more tables" {
  var state = State {}
  for _ in 0..5_000 { _ = state.open_room(Moment.epoch()) }

  expect state.open_room(Moment.epoch()) fails Refusal { .. }
}

test "when a `resume` and a removal cross, the first of them wins" {
  (fresh, code) = state_with_game()
  now = Moment.epoch() + 24h * 31
  expect fresh.abandoned_rooms(now) == [code]

  var resumed = copy fresh, removed = copy fresh
  resumed.keep_room(code, now)
  resumed.close_if_abandoned(code, now)
  expect resumed.rooms.has(code)

  removed.close_if_abandoned(code, now)
  expect removed.keep_room(code, now) fails Refusal { .. }
}
