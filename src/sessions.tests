test "a player who has fallen behind the news that's kept is told so" {
  var state = State()
  ticket = Ticket(state.open_room(Moment.epoch()), "key")
  state.join("Alder", ticket, Moment.epoch())
  var session = Session { ticket, news_shown: 1 }
  for n in 1..=510 { _ = state.run(ticket, :say("{n}"), Moment.epoch()) }

  expect session.is_behind(state)
  expect session.catch_up(state) is some(lines)
    and lines[..2] == ["(You fell behind, and missed 10 lines.)", "[Alder] 11"]
  expect not session.is_behind(state)
}
