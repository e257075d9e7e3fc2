// What the scenes share. A scene runs the real main on a simulated network, disk and clock.
import server/scenarios { close, write_bytes, write_bytes_until }

// ## Replies

pub const no_such_table = "Sorry, there's no table with that code.\n"
pub const wrong_key = "Sorry, that key doesn't fit that table.\n"
pub const no_longer_seated = "You are no longer at a table.\n"
pub const not_started = "Sorry, the game hasn't started.\n"
pub const game_over = "Sorry, the game is over.\n"

// ## Connections

// Sends a line on the named connection, which stays open, and returns what arrives.
pub fn send(connection: Str, line: Str) -> Text {
  write_bytes(connection, "{line}\n", 1s).bytes().utf8_lossy()
}

pub fn receive(connection: Str) -> Text { write_bytes(connection, "", 1s).bytes().utf8_lossy() }

// Sends lines on a new connection, which then quits. Returns the whole of their replies.
pub fn visit(lines: Str) -> Text {
  _ = receive("visitor")
  reply = write_bytes_until("visitor", "{lines}\nquit\n", 10s, so_far => so_far.is_closed())
  close("visitor")
  reply.bytes().utf8_lossy().strip_suffix("Goodbye.\n") else panic("the replies were cut short")
}

// ## Tables

pub data Key { code: Text, resume_line: Text }

pub fn key_in(greeting: Str) -> Key {
  line = greeting.lines().first_where(line => line.starts_with("  resume ")) else panic("no key")
  Key { code: line.words().get(1) else panic("no code"), resume_line: line.trim() }
}

// Seats each family on a connection of the same name, and reads what they've been sent.
pub fn seat(families: [Str]) -> List<Key> {
  var keys = [key_in(send(families[0], "new {families[0]}"))] + List<Key>()
  for family in families[1..] {
    keys.push(key_in(send(family, "join {keys[0].code} {family}")))
  }

  for family in families { _ = receive(family) }

  keys
}

pub const trio: List<Str> = ["alder", "birch", "cedar"]

pub fn start_game() -> List<Key> {
  keys = seat(trio)
  _ = send("alder", "start")
  for family in trio[1..] { _ = receive(family) }

  keys
}

// Alder opens a table, invites Birch and Cedar, and starts. Returns what the start brings.
pub fn start_alone() -> Text {
  _ = seat(["alder"])
  for family in ["Birch", "Cedar"] { _ = send("alder", "invite {family}") }

  send("alder", "start")
}

// ## Playing

// Each family sends this line. Returns all that the first of them is then sent.
pub fn all_send(line: Str, families: [Str] = trio) -> Text {
  seen = families.map(family => send(family, line))[0] + receive(families[0])
  for family in families[1..] { _ = receive(family) }

  seen
}

// Leads to the wills, or to the game's end. Returns what the last winter brings the first family.
pub fn rest_three_winters(families: [Str] = trio) -> Text {
  for _ in 0..2 { _ = all_send("rest", families) }

  all_send("rest", families)
}

// ## Reading what a player is shown

pub fn attic_sled(connection: Str) -> Text {
  shown = send(connection, "look")
  row = shown.lines().first_where(line => line.contains("(in the attic)"))
  row?.words().first() else panic("no sled is in the attic")
}

// A row at the wills, such as "Ada Alder will have Finn and Bo, and owns Comet".
pub data Parent { name: Text, children: List<Text>, sleds: List<Text> }

pub fn parents_in(shown: Str, family: Str) -> List<Parent> {
  shown.lines().filter_map(line => {
    (who, rest) = line.cut_text(" will have ")
    (children, sleds) = (try rest).cut_text(", and owns ")
    if who.words().get(1) != family { return none }
    Parent {
      name: try who.words().first(),
      children: listed_names(children),
      sleds: listed_names(sleds else ""),
    }
  })
}

fn listed_names(list: Str) -> List<Text> {
  list.words().filter(word => word != "and").map(name => "{name}")
}

// The first of the family's parents who owns a sled.
pub fn sled_owner_in(shown: Str, family: Str) -> Parent {
  parents_in(shown, family).first_where(parent => not parent.sleds.is_empty())
    else panic("no parent owns a sled")
}
