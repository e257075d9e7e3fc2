// Families who are away, by their own `leave` or by a `hurry`.
import server/scenarios { day, power_loss, send_sigterm, start, wait, write_bytes }
import ../main { with_server }
import ./helpers {
  Key, no_longer_seated, receive, rest_three_winters, send, sled_owner_in, start_game, trio,
}

with scenarios

const warning_to_cedar = "Hurry up, Cedar! In a minute, another `hurry` will go on without you.\n"
const too_soon = "Sorry, their minute isn't up yet.\n"

// When the warning was heard, with a sled and an heir for Cedar's will. The network's delay varies,
// so it's rooms.tests that tries the exact limits.
data Warned { at: Moment, keys: List<Key>, sled: Text, heir: Text }

// Alder and Birch seal their plans, and Alder's `hurry` warns Cedar.
fn warn_cedar_at_wills() -> Warned {
  keys = start_game()
  _ = rest_three_winters()
  owner = sled_owner_in(send("cedar", "look"), "Cedar")
  for family in ["birch", "alder"] { _ = send(family, "seal") }

  expect send("alder", "hurry") == warning_to_cedar
  Warned { at: Clock.now(), keys, sled: owner.sleds[0], heir: owner.children[0] }
}

// Returns what arrives for this line, without any news from before it.
fn send_at(moment: Moment, connection: Str, line: Str) -> Text {
  _ = write_bytes(connection, "", 100ms)
  wait(moment - Clock.now())
  send(connection, line)
}

test "a game stands still when everyone has left, and their keys still work" {
  with_server(() => {
    keys = start_game()
    for family in trio { expect send(family, "leave").ends_with(no_longer_seated) }

    expect send("alder", keys[0].resume_line).contains("The course in 1905:")
    expect send("alder", "race").ends_with("> roll 1, 2, 3 or 4.\n")
  })
}

// ## Hurrying

test "a slow family is warned, has a minute, is played for, and can come back" {
  with_server(() => {
    _ = start_game()
    expect send("alder", "hurry") == "Sorry, make your own choice first.\n"
    for family in ["birch", "alder"] { _ = send(family, "race") }
    expect send("alder", "hurry").starts_with("Hurry up, Cedar!")
    wait(55s)
    expect send("alder", "hurry") == too_soon
    wait(5s)
    expect send("alder", "hurry").starts_with("The Cedar family is away.\n")

    expect receive("cedar").ends_with("Type `back`.\n")
    expect send("cedar", "hurry") == "Sorry, you're away yourself. Type `back`.\n"
    expect send("alder", "roll 1").ends_with("Waiting for Birch.\n")
    expect send("cedar", "back").contains("> roll 1, 2, 3 or 4.\n")
    expect send("birch", "roll 1").ends_with("Waiting for Cedar.\n")
  })
}

test "a warning from an earlier step doesn't count" {
  with_server(() => {
    _ = start_game()
    _ = send("alder", "rest")
    _ = send("alder", "hurry")
    wait(2m)
    for family in ["birch", "cedar", "alder"] { _ = send(family, "rest") }
    expect send("alder", "hurry").starts_with("Hurry up, Birch, Cedar!")
  })
}

test "a family that answers a warning in time isn't made away" {
  with_server(() => {
    _ = start_game()
    _ = send("alder", "race")
    expect send("alder", "hurry").starts_with("Hurry up, Birch, Cedar!")

    at = Clock.now()
    _ = send_at(at + 30s, "birch", "race")
    news = send_at(at + 1m, "alder", "hurry").lines()
    expect news.filter(line => line.ends_with(" is away.")) == ["The Cedar family is away."]
    expect send("alder", "roll 2").ends_with("Waiting for Birch.\n")
  })
}

// ## How long a warning stands

test "a warning stands for just under five minutes" {
  with_server(() => {
    at = warn_cedar_at_wills().at
    expect send_at(at + 59s, "alder", "hurry") == too_soon
    news = send_at(at + 4m + 59s, "alder", "hurry")
    expect news.starts_with("The Cedar family is away.\n") and news.contains("The wills are read")
  })
}

test "resuming, talking and writing a will don't restart a warning" {
  with_server(() => {
    Warned { at, keys, sled, heir } = warn_cedar_at_wills()
    _ = send("cedar", "quit")
    expect send_at(at + 30s, "phone", keys[2].resume_line).starts_with("Welcome back, Cedar")
    expect send("phone", "say Nearly done") == "[Cedar] Nearly done\n"
    _ = send("phone", "will {sled} {heir}")

    news = send_at(at + 1m, "alder", "hurry")
    expect news.starts_with("The Cedar family is away.\n")
    expect news.contains("Cedar: \"{sled} is left to {heir}.\"")
  })
}

test "a warning outlasts a short stop of the server, during which its minute runs" {
  with_server(() => {
    Warned { at, keys, .. } = warn_cedar_at_wills()
    power_loss()
    wait(50s)
    start([])
    _ = send("again", keys[0].resume_line)
    expect send_at(at + 1m, "again", "hurry").starts_with("The Cedar family is away.\n")
  })
}

test "after five minutes, `hurry` gives a fresh warning with a minute of its own" {
  with_server(() => {
    Warned { at, sled, heir, .. } = warn_cedar_at_wills()
    expect send_at(at + 59s, "alder", "hurry") == too_soon
    expect send_at(at + 5m, "alder", "hurry") == warning_to_cedar

    again = Clock.now()
    expect send("cedar", "will {sled} {heir}").contains("{sled} is left to {heir}.\n")
    expect send_at(again + 59s, "alder", "hurry") == too_soon
    expect send_at(again + 1m, "birch", "hurry").starts_with("The Cedar family is away.\n")
  })
}

test "a warning lapses while everyone has left and the server is stopped" {
  with_server(() => {
    keys = warn_cedar_at_wills().keys
    for family in trio { _ = send(family, "leave") }
    send_sigterm()
    wait(day * 7)
    start([])

    for at in [2, 0] {
      _ = send("{trio[at]} again", keys[at].resume_line)
      expect send("{trio[at]} again", "back").contains(" family is back.\n")
    }

    expect send("alder again", "hurry") == warning_to_cedar
  })
}
