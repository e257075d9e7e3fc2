// Parses a player's line into a request.
import ./names { Name }
import ./refusal { Refusal }

pub type Request = new_table(family: Name) | quit

// Returns none for a blank line.
pub fn parse(line: [u8]) -> Request? {
  text = line.utf8() else fail Refusal("that isn't UTF-8 text.")
  match text.lower_ascii().words().list()[..] {
    [] => none
    ["new", family] => :new_table(names.parse(family))
    ["quit"] => :quit
    else => fail Refusal("I don't know that command.")
  }
}
