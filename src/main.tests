// These tests run the real main on a simulated network, disk and clock.
import tasks
import server/scenarios { power_loss, start, write_bytes }

with scenarios

fn with_server(scenario: fn()) {
  scenarios.run(main, settings: ["--listen", "127.0.0.1:8090"], scenario)
}

// Sends a line on the named connection, which stays open, and returns what arrives.
fn send(connection: Str, line: Str) -> Text {
  write_bytes(connection, "{line}\n", 1s).bytes().utf8_lossy()
}

fn receive(connection: Str) -> Text { write_bytes(connection, "", 1s).bytes().utf8_lossy() }

data Key { code: Text, resume_line: Text }

fn key_in(greeting: Str) -> Key {
  line = greeting.lines().first_where(line => line.starts_with("  resume ")) else panic("no key")
  Key { code: line.words().get(1) else panic("no code"), resume_line: line.trim() }
}

// Seats each family on a connection of the same name, and reads what they've been sent.
fn seat(families: [Str]) -> List<Key> {
  var keys = [key_in(send(families[0], "new {families[0]}"))] + List<Key>()
  for family in families[1..] {
    keys.push(key_in(send(family, "join {keys[0].code} {family}")))
  }

  for family in families { _ = receive(family) }

  keys
}

test "a player opens a table, and a typing mistake doesn't end the connection" {
  with_server(() => {
    expect send("a", "nwe alder").contains("Sorry, I don't know that command.")
    expect send("a", "say hello").starts_with("Sorry, you need a seat first.")
    expect send("a", "NEW alder").starts_with("You are the Alder family.")
    expect send("a", "new birch") == "Sorry, you're already at a table.\n"
    expect write_bytes("a", "quit\n", 1s).is_closed()
  })
}

test "talk reaches everyone at the table, and nobody at another" {
  with_server(() => {
    _ = seat(["alder", "birch"])
    _ = seat(["cedar"])
    expect send("alder", "say Snow!") == "[Alder] Snow!\n"
    expect receive("birch") == "[Alder] Snow!\n"
    expect receive("cedar") == ""
  })
}

test "only a seat's key gets it back, even after a power failure" {
  with_server(() => {
    keys = seat(["alder", "birch"])
    power_loss()
    start([])

    code = keys[0].code
    expect send("thief", "resume {code} 00").ends_with("Sorry, that key doesn't fit that table.\n")
    expect send("thief", "join {code} BIRCH").starts_with("Sorry, that table already has")
    expect send("back", keys[1].resume_line).contains("Welcome back, Birch family.")
    expect send("back", "say Here") == "[Birch] Here\n"
  })
}

test "leaving frees a seat on each of its connections, and the last to leave closes the table" {
  with_server(() => {
    keys = seat(["alder", "birch"])
    _ = send("phone", keys[1].resume_line)
    expect send("birch", "leave") == "You are no longer at a table.\n"
    expect receive("phone") == "You are no longer at a table.\n"
    expect receive("alder") == "The Birch family leaves the table.\n"

    _ = send("alder", "leave")
    expect send("alder", keys[0].resume_line) == "Sorry, there's no table with that code.\n"
  })
}

test "when three players reach for the last seat at once, one gets it" {
  with_server(() => {
    code = seat(["alder", "birch", "cedar", "dahl"])[0].code
    replies = simulate(only: [], () => {
      tasks.map(["elm", "fir", "gran"], family => send(family, "join {code} {family}"))
    })

    expect replies.count(reply => reply.contains("You are the")) == 1
    expect replies.count(reply => reply.contains("that table is full")) == 2
  })
}
