// These tests run the real main on a simulated network, disk and clock.
import server/scenarios { write_bytes }

with scenarios

fn with_server(scenario: fn()) {
  scenarios.run(main, settings: ["--listen", "127.0.0.1:8090"], scenario)
}

// Sends a line on the named connection, which stays open, and returns what arrives.
fn send(connection: Str, line: Str) -> Text {
  write_bytes(connection, "{line}\n", 1s).bytes().utf8_lossy()
}

test "a player opens a table, and a typing mistake doesn't end the connection" {
  with_server(() => {
    expect send("a", "nwe alder").ends_with("Sorry, I don't know that command.\n")
    expect send("a", "NEW alder").starts_with("You are the Alder family, at table ")
    expect write_bytes("a", "quit\n", 1s).is_closed()
  })
}
