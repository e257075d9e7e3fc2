// A connection's place at a table: whose seat it has, and how much it has been shown.
import error
import server/rules
import ./names { Name }
import ./protocol { SeatRequest }
import ./refusal { Refusal }
import ./rooms { Ticket }
import ./state { database, State }
import ./views

const recap_lines = 20  // A player who resumes sees at least this much old news.

pub type Session { pub readonly ticket: Ticket, news_shown: Int, step_shown: Int? = none }

// Finds or makes a seat. Returns its session, and the lines that greet the player.
pub fn sit(request: SeatRequest) -> (Session, List<Text>) {
  match request {
    :new_room(family) => take_new_seat(none, family)
    :join(code, family) => take_new_seat(code, family)
    :resume(code, key) => {
      seated = resume(database.state(), Ticket(code, key))
      try_to_keep_room(code)
      seated
    }
  }
}

// A failing disk doesn't cost a player their seat. But if the table has just been removed, the
// refusal is passed on.
fn try_to_keep_room(code: Str) {
  database.change(
    rules.no_caller(),
    (state, tx) => state.keep_room(code, tx.now),
  ) catch error.Error(failure) {
    Log.line("can't keep a resumed table: {failure}")
  }
}

fn resume(state: State, ticket: Ticket) -> (Session, List<Text>) {
  // A seat's key always gets that seat back, and no other key does.
  claim succeeds == state.admits(ticket)
  claim if succeeds { result.0.ticket == ticket }

  room = state.room(ticket.code)
  family = room.family_with(ticket) else fail Refusal("that key doesn't fit that table.")
  recent = max(room.news_count - recap_lines, 0)
  news_shown = min(room.recap_from(family) else recent, recent)
  (Session { ticket, news_shown }, ["Welcome back, {family} family."])
}

// With no code, the seat is at a new table.
fn take_new_seat(wanted_code: Text?, family: Name) -> (Session, List<Text>) {
  key = rooms.new_key()
  session = database.change(rules.no_caller(), (state, tx) => {
    ticket = Ticket(wanted_code else state.open_room(tx.now), key)
    news_shown = state.room(ticket.code).news_count
    state.join(family, ticket, tx.now)
    Session { ticket, news_shown }
  })

  code = session.ticket.code
  var greeting: List<Text> = [
    "You are the {family} family. Friends can sit with you by typing: join {code} FAMILY",
    "Once three to five families are seated, anyone can type: start",
    "Keep this line secret. It gets your seat back if you're cut off:",
    "  resume {code} {key}",
  ]
  if wanted_code is none {
    greeting.insert(1, "On your own? Seat a computer family by typing: invite FAMILY")
  }

  (session, greeting)
}

// Each step of a game makes news, so there's no need to watch the game too.
pub fn Session.is_behind(self, state: State) -> Bool {
  state.rooms.read(@ticket.code, room => room.news_count) != @news_shown
}

// Returns what the player has yet to see, or none if the seat is gone.
pub fn Session.catch_up(edit self, state: State) -> List<Text>? {
  // A table's news goes only to those who still have a seat there.
  claim (result is not none) == state.admits(@ticket)

  room = try state.rooms.get(@ticket.code)
  family = try room.family_with(@ticket)

  var lines = state.news_from(@ticket.code, @news_shown)
  missed = room.news_count - @news_shown - lines.size
  if missed > 0 {
    lines.insert(0, "(You fell behind, and missed {missed} lines.)")
  }

  @news_shown = room.news_count

  if room.game is some(game) and @step_shown != game.step {
    lines.append(views.prompt(game, family))
    @step_shown = game.step
  }

  lines
}

// ## Proofs of secrecy, which nothing calls. secrecy.stet has the rest.

// Resuming gives the same greeting and the same session, so the recap starts at the same line.
pub fn resuming_keeps_secrets(first: State, second: State, ticket: Ticket) -> Bool {
  proved require first.looks_like(second, ticket)
  claim succeeds and result

  resume(first, ticket) == resume(second, ticket)
}

// This covers all that a player is sent without asking, including the recap.
pub fn catching_up_keeps_secrets(first: State, second: State, session: Session) -> Bool
    fails nothing {
  proved require first.looks_like(second, session.ticket)
  claim result

  proof if first.rooms.row(session.ticket.code) is some(ours)
      and second.rooms.row(session.ticket.code) is some(theirs)
      and ours.family_with(session.ticket) is some(viewer) {
    rooms.views_match(ours, theirs, viewer)
  }

  var first_session = copy session, second_session = copy session
  first_session.catch_up(first) == second_session.catch_up(second)
    and first_session == second_session
}
