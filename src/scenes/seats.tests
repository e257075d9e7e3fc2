// Opening a table, sitting at it, talking and leaving.
import tasks
import server/scenarios { write_bytes }
import ../main { with_server }
import ./helpers { no_longer_seated, no_such_table, not_started, receive, seat, send }

with scenarios

test "a player opens a table, and a typing mistake doesn't end the connection" {
  with_server(() => {
    expect send("a", "nwe alder").contains("Sorry, I don't know that command.")
    expect send("a", "say hello").starts_with("Sorry, you need a seat first.")
    expect send("a", "NEW alder").starts_with("You are the Alder family.")
    expect send("a", "new birch") == "Sorry, you're already at a table.\n"
    expect write_bytes("a", "quit\n", 1s).is_closed()
  })
}

test "talk reaches everyone at the table, and nobody at another" {
  with_server(() => {
    _ = seat(["alder", "birch"])
    _ = seat(["cedar"])
    expect send("alder", "say Snow!") == "[Alder] Snow!\n"
    expect receive("birch") == "[Alder] Snow!\n"
    expect receive("cedar") == ""
  })
}

test "talk that isn't UTF-8, or has a control character, is refused and reaches nobody" {
  with_server(() => {
    _ = seat(["alder", "birch"])
    expect write_bytes("alder", concat(["say ", [0xFF], "\n"]), 1s).bytes().utf8()
      == "Sorry, that isn't UTF-8 text.\n"
    expect send("alder", "say Deep\tsnow") == "Sorry, a message can't have control characters.\n"
    expect receive("birch") == ""
    expect send("alder", "say Snow!") == "[Alder] Snow!\n"
  })
}

test "leaving frees a seat on each of its connections, and the last to leave closes the table" {
  with_server(() => {
    keys = seat(["alder", "birch"])
    _ = send("phone", keys[1].resume_line)
    expect send("birch", "leave") == no_longer_seated
    expect receive("phone") == no_longer_seated
    expect receive("alder") == "The Birch family leaves the table.\n"

    _ = send("alder", "leave")
    expect send("alder", keys[0].resume_line) == no_such_table
  })
}

test "when three players reach for the last seat at once, one gets it" {
  with_server(() => {
    code = seat(["alder", "birch", "cedar", "dahl"])[0].code
    replies = simulate(only: [], () => {
      tasks.map(["elm", "fir", "gran"], family => send(family, "join {code} {family}"))
    })

    expect replies.count(reply => reply.contains("You are the")) == 1
    expect replies.count(reply => reply.contains("that table is full")) == 2
  })
}

test "before the start, each command that reads shows who is seated, and nobody is away or late" {
  with_server(() => {
    code = seat(["alder"])[0].code
    for line in ["look", "families", "scores", "story Comet"] {
      expect send("alder", line)
        == "At table {code}: Alder.\nWhen 3 to 5 families are seated, anyone can type `start`.\n"
    }

    for line in ["back", "hurry"] { expect send("alder", line) == not_started }
  })
}

test "a game needs three families, and takes no more once it has started" {
  with_server(() => {
    code = seat(["alder", "birch"])[0].code
    expect send("alder", "start")
      == "Sorry, it takes at least 3 families. `invite FAMILY` seats one that the computer plays.\n"
    expect send("alder", "race") == not_started
    _ = send("cedar", "join {code} cedar")
    expect send("birch", "start").contains("=== Winter of 1905")
    expect receive("cedar").contains("\n> race")
    expect send("alder", "start").contains("Sorry, the game has already started.")
    expect send("dahl", "join {code} dahl")
      .contains("Sorry, that table's game has already started.")
  })
}
