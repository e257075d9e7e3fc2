// These tests run the real main on a simulated network, disk and clock.
import random
import tasks
import server/scenarios {
  close, day, kill, move_clock, set_disk_fault, power_loss, send_sigterm, start, wait, write_bytes,
  write_bytes_until,
}
import ./help
import ./scenes/helpers {
  attic_sled, parents_in, rest_three_winters, sled_owner_in, game_over, Key, key_in,
  no_longer_seated, no_such_table, not_started, receive, seat, send, start_alone, start_game, trio,
  all_send, visit, wrong_key,
}

with scenarios

pub fn with_server(scenario: fn()) {
  scenarios.run(main, settings: ["--listen", "127.0.0.1:8090"], scenario)
}

test "a player opens a table, and a typing mistake doesn't end the connection" {
  with_server(() => {
    expect send("a", "nwe alder").contains("Sorry, I don't know that command.")
    expect send("a", "say hello").starts_with("Sorry, you need a seat first.")
    expect send("a", "NEW alder").starts_with("You are the Alder family.")
    expect send("a", "new birch") == "Sorry, you're already at a table.\n"
    expect write_bytes("a", "quit\n", 1s).is_closed()
  })
}

test "talk reaches everyone at the table, and nobody at another" {
  with_server(() => {
    _ = seat(["alder", "birch"])
    _ = seat(["cedar"])
    expect send("alder", "say Snow!") == "[Alder] Snow!\n"
    expect receive("birch") == "[Alder] Snow!\n"
    expect receive("cedar") == ""
  })
}

test "leaving frees a seat on each of its connections, and the last to leave closes the table" {
  with_server(() => {
    keys = seat(["alder", "birch"])
    _ = send("phone", keys[1].resume_line)
    expect send("birch", "leave") == no_longer_seated
    expect receive("phone") == no_longer_seated
    expect receive("alder") == "The Birch family leaves the table.\n"

    _ = send("alder", "leave")
    expect send("alder", keys[0].resume_line) == no_such_table
  })
}

test "when three players reach for the last seat at once, one gets it" {
  with_server(() => {
    code = seat(["alder", "birch", "cedar", "dahl"])[0].code
    replies = simulate(only: [], () => {
      tasks.map(["elm", "fir", "gran"], family => send(family, "join {code} {family}"))
    })

    expect replies.count(reply => reply.contains("You are the")) == 1
    expect replies.count(reply => reply.contains("that table is full")) == 2
  })
}

test "a game needs three families, and takes no more once it has started" {
  with_server(() => {
    code = seat(["alder", "birch"])[0].code
    expect send("alder", "start")
      == "Sorry, it takes at least 3 families. `invite FAMILY` seats one that the computer plays.\n"
    expect send("alder", "race") == not_started
    _ = send("cedar", "join {code} cedar")
    expect send("birch", "start").contains("=== Winter of 1905")
    expect receive("cedar").contains("\n> race")
    expect send("alder", "start").contains("Sorry, the game has already started.")
    expect send("dahl", "join {code} dahl")
      .contains("Sorry, that table's game has already started.")
  })
}

test "each player is asked for their move, and told who is holding things up" {
  with_server(() => {
    _ = start_game()
    expect all_send("race").ends_with("> roll 1, 2, 3 or 4.\n")
    expect send("alder", "roll 2").ends_with("picks up 2 dice.\nWaiting for Birch, Cedar.\n")
    expect receive("birch") == ""
    expect send("birch", "look").ends_with("> roll 1, 2, 3 or 4.\n")
    expect send("birch", "families").contains("The Cedar family: 4 coins, 0 ribbons.")
  })
}

test "each command that only reads shows the thing that it names" {
  with_server(() => {
    _ = start_game()
    expect send("alder", "help") == "{help.commands}\n"
    expect send("alder", "rules") == "{help.rules}\n"
    expect send("alder", "look").starts_with("\nThe course in 1905:")
    expect send("alder", "scores").starts_with("Family            Ribbons")

    rows = send("alder", "families").lines().filter(line => line.contains(" left*"))
    expect rows.size == 6
    for row in rows {
      sled = row.words().first() else panic("no sled")
      expect send("alder", "story {sled}").contains("~~~ The story of {sled} ~~~")
    }
  })
}

test "when all three roll at once, the stretch is run once, and all see the same throws" {
  with_server(() => {
    _ = start_game()
    _ = all_send("race")
    replies = simulate(only: [], () => tasks.map(trio, family => send(family, "roll 1")))
    throws = List.filled_by(3, at => {
      seen = replies[at] + receive(trio[at])
      seen.lines().filter(line => line.contains(" throws ")).join("\n")
    })

    expect throws[0].lines().size == 3 and throws.all(seen => seen == throws[0])
  })
}

// This runs many times, with a crash, a power loss or a bad disk at each write in turn.
test "whatever fails, a move that was answered is kept" {
  with_server(() => {
    keys = start_game()
    reply = simulate(() => send("alder", "rest"))

    view = send("again", keys[0].resume_line)
    was_kept = view.ends_with("Waiting for Birch, Cedar.\n")
    was_dropped = view.contains("\n> race")
    expect was_kept or (was_dropped and not reply.contains("Waiting for"))
  })
}

test "a game runs through four generations, and ends with every sled's story and the scores" {
  with_server(() => {
    _ = start_game()
    expect send("alder", "story zephyr") == "Sorry, there's no sled called Zephyr.\n"
    for generation in 1..=3 {
      _ = rest_three_winters()
      expect all_send("seal").contains("generation {generation + 1} of 4")
    }

    ending = rest_three_winters()
    expect ending.count("~~~ The story of") == 6
    expect ending.contains(send("birch", "scores")) and ending.ends_with("!\n")
    expect send("alder", "race") == game_over
  })
}

test "one address can open only so many tables, and one seat can talk only so fast" {
  with_server(() => {
    _ = seat(["alder"])
    flood = send("alder", "say hi\n".repeat(300))
    expect flood.count("[Alder] hi") >= 200 and flood.contains("Sorry, that's too many commands.")

    _ = receive("birch")  // The welcome comes well before the replies to so many lines.
    replies = send("birch", "new birch\nleave\n".repeat(30))
    expect replies.count("You are the Birch") == 29 and replies.contains("too many new tables")
  })
}

test "a will is shown to the family that wrote it, and to the others only when it's read" {
  with_server(() => {
    _ = start_game()
    shown = rest_three_winters()
    sled = sled_owner_in(shown, "Alder").sleds[0]
    heir = sled_owner_in(shown, "Cedar").children[0]
    expect shown.contains("{sled} is left to the nearest young relative.")
    will = "{sled} is left to {heir}."

    expect send("alder", "will {sled} {heir}") == "{will}\n"
    expect send("alder", "look").contains(will) and receive("birch") == ""
    for query in ["look", "families", "scores", "story {sled}"] {
      expect not send("birch", query).contains("{sled} is left to")
    }

    for family in ["alder", "cedar"] { _ = send(family, "seal") }
    expect send("birch", "seal").contains(will)
  })
}

// Returns all that a family is told for these lines, and then on resuming from a new connection.
fn snoop(family: Str, lines: [Text], key: Key, new_connection: Str) -> List<Text> {
  [receive(family)]
    + lines.map(line => send(family, line))
    + [send(new_connection, key.resume_line)]
}

test "a rival's answers, refusals and recap are the same once I've made my plans" {
  with_server(() => {
    keys = start_game()
    shown = rest_three_winters()
    parents = ["Alder", "Birch", "Cedar"].map(family => sled_owner_in(shown, family))
    owners = parents.map(parent => parent.name)
    heirs = parents.map(parent => parent.children[0])
    sleds = parents.map(parent => parent.sleds[0])
    probes: List<Text> = [
      "will {sleds[1]} {heirs[2]}",
      "court {owners[2]} 1",
      "will {sleds[0]} {heirs[2]}",
      "will {sleds[1]} {heirs[2]} {heirs[2]}",
      "court {owners[1]}",
      "court {heirs[2]}",
      "mend {sleds[0]} left",
      "roll 1",
      "hurry",
      "back",
      "look",
      "families",
      "scores",
      "story {sleds[0]}",
    ]
    before = snoop("birch", probes, keys[1], "phone")
    expect before.count(reply => reply.starts_with("Sorry")) == 8

    expect send("alder", "will {sleds[0]} {heirs[2]}") == "{sleds[0]} is left to {heirs[2]}.\n"
    for beloved in owners[1..] {
      expect send("alder", "court {beloved} 3").starts_with("You are courting {beloved}")
      expect snoop("birch", probes, keys[1], "phone of {beloved}") == before
    }
  })
}

test "a line may have 400 bytes, and a longer one ends only that connection" {
  with_server(() => {
    keys = seat(["alder", "birch"])
    expect send("alder", "say {"a".repeat(396)}") == "[Alder] {"a".repeat(396)}\n"
    expect send("alder", "say {"a".repeat(397)}") == "That line is too long. Goodbye.\n"
    expect send("again", keys[0].resume_line).contains("Welcome back, Alder family.")
  })
}

// ## Limits on asking for a seat

const too_many_requests = "Sorry, that's too many seat requests. Try again later.\n"

test "a stranger at my address can't use up my `resume`, or tell which codes are in use" {
  with_server(() => {
    keys = start_game()
    close("birch")
    expect visit("join BBBBBB Zed\n".repeat(130)).ends_with(too_many_requests)
    for line in ["resume {keys[1].code} 00", "resume BBBBBB 00", "new Zed"] {
      expect visit(line) == too_many_requests
    }

    expect visit(keys[1].resume_line).starts_with("Welcome back, Birch family.")
  })
}

test "a seat can be resumed 120 times a minute, which costs nobody else anything" {
  with_server(() => {
    keys = start_game()
    for n in 1..=130 {
      reply = visit(keys[0].resume_line)
      expect if n <= 120 { reply.starts_with("Welcome back") } else { reply == too_many_requests }
    }

    expect visit(keys[1].resume_line).starts_with("Welcome back, Birch family.")
    expect visit("new Zed").starts_with("You are the Zed family.")
    wait(1m)
    expect visit(keys[0].resume_line).starts_with("Welcome back, Alder family.")
  })
}

test "in any mix of requests for a seat, each is refused just when its own allowance is spent" {
  var luck = random.new(each(0..12))
  with_server(() => {
    keys = start_game()
    (code, other_code) = (keys[0].code, seat(["dahl"])[0].code)

    // Each request, and whom it counts against.
    requests: List<(Text, Text)> = [
      (keys[0].resume_line, "Alder"),
      (keys[1].resume_line, "Birch"),
      (keys[1].resume_line.upper_ascii(), "Birch"),
      (keys[1].resume_line.replace(code, other_code), "address"),
      (keys[1].resume_line.replace(code, "BBBBBB"), "address"),
      ("resume {code} 00", "address"),
      ("join {code} Zed", "address"),
      ("join {other_code} Zed", "address"),
      ("join BBBBBB Zed", "address"),
      ("new Zed", "address"),
    ]
    var spent = Map<Text, Int>()
    spent["address"] = 4
    began = Clock.now()
    for _ in 0..16 {
      (line, payer) = requests[luck.below(requests.size)]
      tries = [1, 7, 50, 121][luck.below(4)]
      edit used = spent.get_or_insert(payer, 0)
      allowed = min(tries, 120 - used)
      used += allowed
      expect visit("{line}\nleave\n".repeat(tries)).count(too_many_requests) == tries - allowed
    }

    expect Clock.now() - began < 50s  // Nothing that was spent has come back.
  })
}
