// Proves that nothing a room tells a player depends on a rival's will or courtship, until the wills
// are read. Each proof does the same thing in two rooms, and compares. Nothing calls this code.
part of rooms

// Says that two rooms differ at most in the wills and courtships of the viewer's rivals.
pub spec fn Room.looks_like(self, other: Room, viewer: Name) -> Bool {
  identical(self, Room { ..other, game: @game })
    and @game is some(ours)
    and other.game is some(theirs)
    and look_alike(ours, theirs, viewer)
}

// A rival can't tell one will or courtship from another. They can't even tell that one was made,
// unless it brings its family back from being away.
pub fn plans_are_made_in_secret(
  room: Room,
  viewer: Name,
  ticket: Ticket,
  plans: [Move; 2],
  now: Moment,
  turn: Turn,
) -> ProofOnly<Bool> fails nothing {
  proved require every plan in plans { plan is :will(..) | :court(_) }
  claim result

  family = room.family_with(ticket) else return proof_only(true)
  game = room.game else return proof_only(true)
  var first = copy room, second = copy room, first_turn = copy turn, second_turn = copy turn
  first_reply = give(edit first, ticket, :play(plans[0]), now, edit first_turn)
  second_reply = give(edit second, ticket, :play(plans[1]), now, edit second_turn)

  // Nothing of a refused command is kept.
  proof_only(
    if family != viewer and first_reply is :replied(_) and second_reply is :replied(_) {
      first_turn.news == second_turn.news
        and first.looks_like(second, viewer)
        and (game.family(family).is_away
          or (first_turn.news == turn.news and first.looks_like(room, viewer)))
    }
  )
}

// This covers `look`, `families`, `scores` and `story`.
pub fn queries_keep_secrets(
  first: Room,
  second: Room,
  viewer: Name,
  ticket: Ticket,
  query: Query,
) -> Bool fails nothing {
  proved require first.looks_like(second, viewer), first.family_with(ticket) == viewer
  claim result

  proof views_match(first, second, viewer)
  ask(first, ticket, query) == ask(second, ticket, query)
}

// Whoever gives a command, the viewer is told the same in both rooms, and they still look alike.
// So this holds for any number of commands, up to the one that has the wills read in both.
pub fn commands_keep_secrets(
  edit first: Room,
  edit second: Room,
  viewer: Name,
  ticket: Ticket,
  command: Command,
  now: Moment,
  turn: Turn,
) -> ProofOnly<Bool> fails nothing {
  proved require first.looks_like(second, viewer)
  claim result

  (step, family) = (first.game?.step, first.family_with(ticket))
  if family is some(mover) and first.game is some(ours) and second.game is some(theirs) {
    match command {
      :play(move) => play_in_both(ours, theirs, viewer, mover, move, turn)
      :leave => make_away_in_both(ours, theirs, viewer, [mover], turn)
      :autoplay => start_autoplay_in_both(ours, theirs, viewer, mover, turn)
      :back => return_control_in_both(ours, theirs, viewer, mover, turn)
      :hurry => if first.warning is some(warning) {
        make_away_in_both(ours, theirs, viewer, warning.late_among(ours.awaited()), turn)
      }
      :say(_) | :invite(_) | :dismiss(_) | :start => {}
    }
  }

  proof views_match(first, second, viewer)
  var first_turn = copy turn, second_turn = copy turn
  first_reply = give(edit first, ticket, command, now, edit first_turn)
  second_reply = give(edit second, ticket, command, now, edit second_turn)
  proof views_match(first, second, viewer)
  prove (first.game?.step == step) == (second.game?.step == step)
  prove if first.game?.step == step { first.looks_like(second, viewer) }
  prove if first.game?.step == step { identical(first_turn, second_turn) }
  if first.game?.step != step { return proof_only(second.game?.step != step) }

  proof_only(
    (family != viewer or first_reply == second_reply)
      and first_turn.news == second_turn.news
      and first.looks_like(second, viewer)
  )
}

fn ask(room: Room, ticket: Ticket, query: Query) -> Outcome {
  :replied(room.answer(ticket, query) catch refusal { return :refused(refusal) })
}

fn give(
  edit room: Room,
  ticket: Ticket,
  command: Command,
  now: Moment,
  edit turn: Turn,
) -> Outcome {
  :replied(room.run(ticket, command, now, edit turn) catch refusal { return :refused(refusal) })
}

pub proof fn views_match(first: Room, second: Room, viewer: Name) {
  claim if first.looks_like(second, viewer)
      and first.game is some(ours)
      and second.game is some(theirs) {
    ours.awaited() == theirs.awaited()
  }

  claim if first.looks_like(second, viewer)
      and first.game is some(ours)
      and second.game is some(theirs) {
    if views.prompt(ours, viewer) returns lines { views.prompt(theirs, viewer) == lines }
  }

  if first.looks_like(second, viewer) and first.game is some(ours) and second.game is some(theirs) {
    await_the_same(ours, theirs)
  }
}
