// Playing a game, from its first question to its end.
import tasks
import server/scenarios
import ../help
import ../main { with_server }
import ./helpers {
  all_send, game_over, Key, receive, rest_three_winters, send, sled_owner_in, start_game, trio,
}

with scenarios

test "each player is asked for their move, and told who is holding things up" {
  with_server(() => {
    _ = start_game()
    expect all_send("race").ends_with("> roll 1, 2, 3 or 4.\n")
    expect send("alder", "roll 2").ends_with("picks up 2 dice.\nWaiting for Birch, Cedar.\n")
    expect receive("birch") == ""
    expect send("birch", "look").ends_with("> roll 1, 2, 3 or 4.\n")
    expect send("birch", "families").contains("The Cedar family: 4 coins, 0 ribbons.")
  })
}

test "`back` and `seal` are refused in the first workshop, and if all rest, the next winter opens" {
  with_server(() => {
    _ = start_game()
    expect send("alder", "back") == "Sorry, you aren't away.\n"
    expect send("alder", "seal") == "Sorry, that's for when the children have grown up.\n"

    for family in trio[..2] { _ = send(family, "rest") }
    for heard in [send("cedar", "rest"), receive("alder"), receive("birch")] {
      expect heard.contains("Nobody races this winter.\n\n=== Winter of 1906")
      expect heard.contains(" family: 6 coins, 0 ribbons.\n")
    }
  })
}

test "each command that only reads shows the thing that it names" {
  with_server(() => {
    _ = start_game()
    expect send("alder", "help") == "{help.commands}\n"
    expect send("alder", "rules") == "{help.rules}\n"
    expect send("alder", "look").starts_with("\nThe course in 1905:")
    expect send("alder", "scores").starts_with("Family            Ribbons")

    rows = send("alder", "families").lines().filter(line => line.contains(" left*"))
    expect rows.size == 6
    for row in rows {
      sled = row.words().first() else panic("no sled")
      expect send("alder", "story {sled}").contains("~~~ The story of {sled} ~~~")
    }
  })
}

test "when all three roll at once, the stretch is run once, and all see the same throws" {
  with_server(() => {
    _ = start_game()
    _ = all_send("race")
    replies = simulate(only: [], () => tasks.map(trio, family => send(family, "roll 1")))
    throws = List.filled_by(3, at => {
      seen = replies[at] + receive(trio[at])
      seen.lines().filter(line => line.contains(" throws ")).join("\n")
    })

    expect throws[0].lines().size == 3 and throws.all(seen => seen == throws[0])
  })
}

test "a game runs through four generations, and ends with every sled's story and the scores" {
  with_server(() => {
    _ = start_game()
    expect send("alder", "story zephyr") == "Sorry, there's no sled called Zephyr.\n"
    for generation in 1..=3 {
      _ = rest_three_winters()
      expect all_send("seal").contains("generation {generation + 1} of 4")
    }

    ending = rest_three_winters()
    expect ending.count("~~~ The story of") == 6
    expect ending.contains(send("birch", "scores")) and ending.ends_with("!\n")
    expect send("alder", "race") == game_over
  })
}

// ## Secret plans

test "a will is shown to the family that wrote it, and to the others only when it's read" {
  with_server(() => {
    _ = start_game()
    shown = rest_three_winters()
    sled = sled_owner_in(shown, "Alder").sleds[0]
    heir = sled_owner_in(shown, "Cedar").children[0]
    expect shown.contains("{sled} is left to the nearest young relative.")
    will = "{sled} is left to {heir}."

    expect send("alder", "will {sled} {heir}") == "{will}\n"
    expect send("alder", "look").contains(will) and receive("birch") == ""
    for query in ["look", "families", "scores", "story {sled}"] {
      expect not send("birch", query).contains("{sled} is left to")
    }

    for family in ["alder", "cedar"] { _ = send(family, "seal") }
    expect send("birch", "seal").contains(will)
  })
}

// Returns all that a family is told for these lines, and then on resuming from a new connection.
fn snoop(family: Str, lines: [Text], key: Key, new_connection: Str) -> List<Text> {
  [receive(family)]
    + lines.map(line => send(family, line))
    + [send(new_connection, key.resume_line)]
}

test "a rival's answers, refusals and recap are the same once I've made my plans" {
  with_server(() => {
    keys = start_game()
    shown = rest_three_winters()
    parents = ["Alder", "Birch", "Cedar"].map(family => sled_owner_in(shown, family))
    owners = parents.map(parent => parent.name)
    heirs = parents.map(parent => parent.children[0])
    sleds = parents.map(parent => parent.sleds[0])
    probes: List<Text> = [
      "will {sleds[1]} {heirs[2]}",
      "court {owners[2]} 1",
      "will {sleds[0]} {heirs[2]}",
      "will {sleds[1]} {heirs[2]} {heirs[2]}",
      "court {owners[1]}",
      "court {heirs[2]}",
      "mend {sleds[0]} left",
      "roll 1",
      "hurry",
      "back",
      "look",
      "families",
      "scores",
      "story {sleds[0]}",
    ]
    before = snoop("birch", probes, keys[1], "phone")
    expect before.count(reply => reply.starts_with("Sorry")) == 8

    expect send("alder", "will {sleds[0]} {heirs[2]}") == "{sleds[0]} is left to {heirs[2]}.\n"
    for beloved in owners[1..] {
      expect send("alder", "court {beloved} 3").starts_with("You are courting {beloved}")
      expect snoop("birch", probes, keys[1], "phone of {beloved}") == before
    }
  })
}
