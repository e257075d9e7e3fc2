// The stored data, and the rules that every change to it has to follow.
import server/saved_state
import server/store
import ./audit
import ./names { Name }
import ./protocol { Command }
import ./refusal { Refusal }
import ./rooms { Room, Ticket }
import ./turn { Turn }

const max_rooms = 5_000
const max_news_lines = 500  // For each room. The longest announcement is much shorter than this.

pub type State {
  pub readonly rooms: store.Table<Text, Room> = store.Table(max_rows: max_rooms),
  news: store.Table<(Text, Int), Text> = store.Table(),  // By the room's code, and then in order.
}

pub State is store.Tables

pub const database = saved_state.Database<State>.new()

pub fn State.new() -> State { State {} }

spec fn State.is_in_order(self) -> Bool {
  every code: Text {
    if @rooms.row(code) is some(room) and room.game is some(game) { game.is_in_order() }
  }
}

pub proof fn new_state_is_in_order() { claim State().is_in_order() }

pub State is saved_state.Stored {
  // This runs after every change, and nothing is saved if a rule is broken.
  fn rules(before: State, after: State, edit tx: saved_state.Tx) {
    sleds_are_placed = after.rooms.all_changes(before.rooms, (_, _, room) => {
      audit.has_each_sled_in_one_place(room?.game else return true)
    })

    tx.guard_rule("every sled has exactly one owner or sits in one attic", sleds_are_placed)

    stories_are_kept = after.rooms.all_changes(before.rooms, (_, old_room, new_room) => {
      earlier = old_room?.game else return true
      room = new_room else return old_room?.is_abandoned(tx.now) == true
      room.game is some(later) and audit.keeps_every_story(earlier, later)
    })

    is_kept = tx.keeps_rule("no sled is lost, and none forgets its story", stories_are_kept)
    proved require is_kept

    // The first rule is proved too, from what has been true of each game since it began.
    if not tx.skips_proof {
      proved require if before.is_in_order() { after.is_in_order() }
      proved require if before.is_in_order() { sleds_are_placed }
    }
  }
}

// Opens an empty room, and returns its code.
pub fn State.open_room(edit self, now: Moment) -> Text {
  if @rooms.size() >= max_rooms { fail Refusal("every table is in use. Try again later.") }

  var code = rooms.new_code()
  while @rooms.has(code) { code = rooms.new_code() }

  @rooms.insert(code, Room(now))
  code
}

pub fn State.join(edit self, family: Name, ticket: Ticket, now: Moment) {
  var room = @room(ticket.code), turn = new_turn()
  room.join(family, ticket, edit turn)
  @save_room(ticket.code, room, turn.news, now)
}

// Returns the lines that only this player is told.
pub fn State.run(edit self, ticket: Ticket, command: Command, now: Moment) -> List<Text> {
  // Each accepted command starts its room's time afresh.
  claim if succeeds and @rooms.row(ticket.code) is some(kept) { kept.last_used == now }

  var room = @room(ticket.code), turn = new_turn()
  reply = room.run(ticket, command, now, edit turn)
  @save_room(ticket.code, room, turn.news, now)
  reply
}

// Starts the room's time afresh, as a command does.
pub fn State.keep_room(edit self, code: Str, now: Moment) {
  // It makes no news, and changes nothing else in the room.
  claim identical(@news, old @news)
  claim if succeeds {
    (old @rooms).row(code) is some(was)
      and @rooms.row(code) is some(kept)
      and kept.is_same_but_used_at(was, now)
  }

  var room = @room(code)
  room.last_used = now
  @rooms.put(code, room)
}

pub fn State.room(self, code: Str) -> Room {
  @rooms.get(code) else fail Refusal("there's no table with that code.")
}

pub fn State.has_seat(self, ticket: Ticket) -> Bool {
  claim result == @admits(ticket)

  @rooms.read(ticket.code, room => room.family_with(ticket) is not none) == true
}

fn State.save_room(edit self, code: Str, take room: Room, news: [Text], now: Moment) {
  if not room.has_people() { return @remove_room(code) }

  for line in news {
    @news.insert((code, room.news_count), line)
    @news.remove((code, room.news_count - max_news_lines))
    room.news_count += 1
  }

  room.last_used = now
  @rooms.put(code, room)
}

pub fn State.abandoned_rooms(self, now: Moment, spares_games: Bool = false) -> List<Text> {
  var codes = List<Text>()
  for row in @rooms.all() {
    room = row.value()
    if spares_games and room.game is not none { continue }
    if room.is_abandoned(now) { codes.push(row.key()) }
  }

  codes
}

// A player may have come back since the room was listed, so this checks again.
pub fn State.close_if_abandoned(edit self, code: Str, now: Moment) {
  if @rooms.get(code) is some(room) and room.is_abandoned(now) { @remove_room(code) }
}

fn State.remove_room(edit self, code: Str) {
  @rooms.remove(code)
  for key in @news.all().under(code).keys() { @news.remove(key) }
}

// Returns a room's news from line number `first` on, as far back as it's kept.
pub fn State.news_from(self, code: Str, first: Int) -> List<Text> {
  @news.all().under(code).from((code, first)).values()
}

// Says that the ticket's key is for a seat in the room that it names.
pub spec fn State.admits(self, ticket: Ticket) -> Bool {
  @rooms.row(ticket.code) is some(room) and room.family_with(ticket) is not none
}

// Says that the ticket's room is the same in both states, but for the secrets of its holder's
// rivals.
pub spec fn State.looks_like(self, other: State, ticket: Ticket) -> Bool {
  identical(@news, other.news)
    and @rooms.row(ticket.code) is some(ours)
    and other.rooms.row(ticket.code) is some(theirs)
    and ours.family_with(ticket) is some(viewer)
    and ours.looks_like(theirs, viewer)
}

// No seed is saved or used twice, so earlier throws say nothing about the next.
fn new_turn() -> Turn {
  Turn(Random.bytes(8).le64(0) else panic("eight bytes were asked for"))
}
