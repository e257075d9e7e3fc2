// Handles one connection. A command is answered only once what it changed is safely on disk.
import codec
import error
import net
import server/listener
import server/rate
import server/rules
import ./help
import ./protocol { Request, SeatRequest }
import ./refusal { Refusal }
import ./rooms { Ticket }
import ./sessions { Session }
import ./state { database }

const max_line_size = 400

// `counted` finishes the refusal "that's too many …".
data Limit { rate: rate.Rate, counted: Str }

// These keep one visitor from filling the server, guessing tables' codes or flooding a table.
const new_rooms = Limit {
  rate: rate.Rate { name: "new tables", n: 30, per: 24h },
  counted: "new tables",
}

const seat_requests = Limit {
  rate: rate.Rate { name: "seat requests", n: 120, per: 1m },
  counted: "seat requests",
}

const seat_commands = Limit {
  rate: rate.Rate { name: "commands", n: 5, per: 1s, burst: 200 },
  counted: "commands",
}

// This is for each seat. To a player, a `resume` is a request for a seat like any other, and is
// refused in the same words. But its Rate has its own name, since a flood of addresses can make the
// keys of one Rate share their counts.
const seat_resumes = Limit {
  rate: rate.Rate { name: "resumes", n: 120, per: 1m },
  counted: "seat requests",
}

pub const options: listener.Options = listener.Options {
  idle_timeout: 10m,
  read_timeout: 10m,
  shutdown_timeout: 4s,
}

const no_longer_seated = "You are no longer at a table."

pub fn handle_connection(edit connection: listener.Connection) {
  // The request that's answered is the one that the parser has just read.
  claim before respond(request, _, _) {
    last protocol.parse returned some(typed) and typed == request
  }

  send_lines(edit connection, [help.welcome])
  var seat: Session? = none
  loop {
    line = next_line(edit connection, edit seat) else continue
    request = protocol.parse(line) catch refusal {
      send_lines(edit connection, [apologize(refusal)])
      continue
    }

    reply = respond(request else continue, connection.source(), edit seat) catch e {
      match e {
        Refusal(refusal) => [apologize(refusal)]
        error.Error(failure) => [explain_failed_save(failure)]
      }
    }

    send_lines(edit connection, reply)
    if request is some(:quit) { return }
  }
}

// Sends a seated player their table's news, and waits for a line. Returns none if there's more to
// send first.
fn next_line(edit connection: listener.Connection, edit seat: Session?) -> List<u8>? {
  edit session = seat else {
    connection.idle_timeout = options.idle_timeout
    connection.mark_idle()
    return connection.read_line(max_line_size)
  }

  unseen = session.catch_up(database.state()) else {
    seat = none
    send_lines(edit connection, [no_longer_seated])
    return none
  }

  send_lines(edit connection, unseen)
  news = database.watch(state => session.is_behind(state)) catch _ {
    fail listener.EndReason.aborted
  }

  connection.idle_timeout = forever  // A player may wait a long time for the others.
  connection.mark_idle()
  connection.read_line_or(max_line_size, news.key, () => news.is_due())
}

fn respond(request: Request, source: u64, edit seat: Session?) -> List<Text> {
  // A room is given no command but the one that was asked for.
  claim before rooms.Room.run(_, _, command) { request == :command(command) }

  match request {
    :help => [help.commands]
    :rules => [help.rules]
    :quit => ["Goodbye."]
    :sit(wanted) => {
      if seat is not none { fail Refusal("you're already at a table.") }
      count_seat_request(wanted, source)
      (new_session, greeting) = sessions.sit(wanted)
      seat = new_session
      greeting
    }
    :command(command) => {
      ticket = ticket_of(seat)
      spend(seat_commands, codec.hex(ticket.key_hash))
      reply = database.change(rules.no_caller(), (state, tx) => state.run(ticket, command, tx.now))
      if command is not :leave { return reply }
      seat = none
      [no_longer_seated]
    }
    :query(query) => {
      ticket = ticket_of(seat)
      database.state().room(ticket.code).answer(ticket, query)
    }
  }
}

// A `resume` with the right key counts only against its seat, since strangers may share its
// address. Over the address's limit, no other refusal may show whether a code is in use.
fn count_seat_request(request: SeatRequest, source: u64) {
  if request is :resume(code, key) {
    ticket = Ticket(code, key)
    if database.state().has_seat(ticket) { return spend(seat_resumes, codec.hex(ticket.key_hash)) }
  }

  spend(seat_requests, "{source}")
  if request is :new_room(_) { spend(new_rooms, "{source}") }
}

fn spend(limit: Limit, key: Str) {
  if not rate.spend(limit.rate, key, 1) {
    fail Refusal("that's too many {limit.counted}. Try again later.")
  }
}

fn ticket_of(seat: Session?) -> Ticket {
  seat?.ticket else fail Refusal("you need a seat first. Type `new FAMILY` or `join CODE FAMILY`.")
}

fn send_lines(edit connection: listener.Connection, lines: [Text]) {
  if not lines.is_empty() { connection.send("{lines.join("\n")}\n") }
}

fn apologize(refusal: Refusal) -> Text { "Sorry, {refusal.reason}" }

fn explain_failed_save(failure: error.Error) -> Text {
  Log.line("can't save a change: {failure}")
  if failure.had_no_effect() { return "Sorry, that couldn't be saved. Try again later." }
  "Sorry, that may or may not have been saved."
}

pub fn send_goodbye(socket: net.Conn, reason: listener.EndReason) {
  match reason {
    :full => _ = Net.write(socket, "The server is full. Try again later.\n")
    :idle => _ = Net.write(socket, "You've been quiet for a long time. Goodbye.\n")
    :draining => _ = Net.write(socket, "The server is stopping. Your game is saved.\n")
    :too_long => _ = Net.write(socket, "That line is too long. Goodbye.\n")
    :stopped(_) | :closed | :aborted => {}
  }
}
