// The stored data, and the rules that every change to it has to follow.
import server/saved_state
import server/store
import ./names { Name }
import ./refusal { Refusal }
import ./rooms { Room, Seat, Ticket }

const max_rooms = 1_000

pub type State { rooms: store.Table<Text, Room> = store.Table(max_rows: max_rooms) }

pub State is store.Tables

pub const database = saved_state.Database<State>.new()

pub State is saved_state.Stored {
  fn rules(_before: State, _after: State, edit _tx: saved_state.Tx) {}
}

// Opens a room with its first player, and returns their ticket.
pub fn State.open_room(edit self, family: Name, key: Str) -> Ticket {
  if @rooms.size() >= max_rooms { fail Refusal("every table is in use. Try again later.") }

  var code = rooms.new_code()
  while @rooms.has(code) { code = rooms.new_code() }

  ticket = Ticket(code, key)
  @rooms.insert(code, Room { seats: [Seat { family, key_hash: ticket.key_hash }] })
  ticket
}
