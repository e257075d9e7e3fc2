// A room is one table of players. The players' word is "table", which the code keeps for the store.
import codec
import sha256
import ./names { Name }

// What a player's connection holds, to show which seat is theirs.
pub data Ticket { code: Text, key_hash: [u8; 32] }

pub fn Ticket.new(code: Str, key: Str) -> Ticket { Ticket { code, key_hash: sha256.sha256(key) } }

pub data Seat { family: Name, key_hash: [u8; 32] }
pub data Room { seats: List<Seat> = [] }

// Codes are read aloud, and with no vowels they don't spell words.
const code_letters = "BCDFGHJKLMNPQRSTVWXZ"

pub fn new_code() -> Text {
  var code = ""
  for _ in 0..6 {
    code.push_char(Char(code_letters[Random.below(code_letters.size)]))
  }

  code
}

pub fn new_key() -> Text { codec.hex(Random.bytes(16)) }
