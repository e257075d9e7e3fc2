// Families that the computer plays.
import tasks
import server/scenarios { power_loss, start }
import ../main { with_server }
import ./helpers {
  all_send, game_over, no_such_table, not_started, parents_in, receive, rest_three_winters, seat,
  send, sled_owner_in, start_alone, start_game, trio,
}

with scenarios

// ## Invited families

test "an invited family counts toward the three, and takes a seat only where a person could" {
  with_server(() => {
    code = seat(["alder"])[0].code
    expect send("alder", "invite birch")
      == "The Birch family sits down. At the table: Alder, Birch (computer).\n"
    expect send("alder", "look").starts_with("At table {code}: Alder, Birch (computer).\n")
    expect send("alder", "start").starts_with("Sorry, it takes at least 3 families.")
    expect send("alder", "invite Alder") == "Sorry, that table already has a family called Alder.\n"
    expect send("alder", "dismiss Alder") == "Sorry, there's no computer family called Alder.\n"
    expect send("alder", "dismiss Dahl") == "Sorry, there's no computer family called Dahl.\n"
    expect send("friend", "join {code} Birch")
      .ends_with("Sorry, that table already has a family called Birch.\n")
    expect send("friend", "invite Cedar").starts_with("Sorry, you need a seat first.")

    _ = send("alder", "invite Cedar")
    expect send("alder", "start").contains("\n> race")
    expect send("alder", "invite Dahl") == "Sorry, that table's game has already started.\n"
    expect send("alder", "dismiss Birch") == "Sorry, the game has already started.\n"
    expect send("alder", "families").lines().filter(line => line.starts_with("The ")) == [
      "The Alder family: 4 coins, 0 ribbons.",
      "The Birch family (computer): 4 coins, 0 ribbons.",
      "The Cedar family (computer): 4 coins, 0 ribbons.",
    ]
  })
}

test "a dismissed family's seat is free, and the table closes when its last person leaves" {
  with_server(() => {
    code = seat(["alder"])[0].code
    for family in ["Birch", "Cedar", "Dahl", "Elm"] { _ = send("alder", "invite {family}") }
    expect send("elm", "join {code} Fir").ends_with("Sorry, that table is full.\n")
    expect send("alder", "invite Fir") == "Sorry, that table is full.\n"

    expect send("alder", "dismiss Elm") == "The Elm family leaves the table.\n"
    expect send("elm", "join {code} Elm").starts_with("You are the Elm family.")
    expect send("alder", "dismiss Elm").ends_with("Sorry, there's no computer family called Elm.\n")

    _ = send("alder", "leave")
    expect send("elm", "look")
      .contains("At table {code}: Birch (computer), Cedar (computer), Dahl (computer), Elm.\n")
    expect send("elm", "dismiss Dahl") == "The Dahl family leaves the table.\n"
    _ = send("elm", "leave")
    expect send("elm", "join {code} Elm") == no_such_table
  })
}

test "when a friend and two invitations reach for the last seat at once, one gets it" {
  with_server(() => {
    code = seat(["alder", "birch", "cedar", "dahl"])[0].code
    tries: List<(Text, Text)> = [
      ("alder", "invite elm"),
      ("birch", "invite fir"),
      ("gran", "join {code} gran"),
    ]
    replies = simulate(only: [], () => tasks.map(tries, ((family, line)) => send(family, line)))

    expect replies.count(reply => reply.contains("that table is full")) == 2
    expect receive("dahl").count("sits down") == 1
  })
}

test "a lone player is told about `invite`, and `help` covers the computer and `hurry`" {
  with_server(() => {
    for line in ["new alder", "start", "rules", "help"] {
      expect send("alder", line).contains("invite FAMILY")
    }

    commands = send("alder", "help")
    expect commands.contains("  dismiss FAMILY ") and commands.contains("  autoplay ")
    expect commands.contains("A `hurry` warning lapses after five minutes.")
  })
}

test "one person plays a whole game with two computer families, and never waits" {
  with_server(() => {
    var shown = start_alone()
    while shown.lines().last() is some(question) and question.starts_with("> ") {
      line = match question.words().get(1) {
        some("race") => if shown.contains("BROKE") { "rest" } else { "race" }
        some("roll") => "roll 3"
        else => "seal"
      }

      shown = send("alder", line)
      expect not shown.contains("Waiting for")
    }

    expect shown.contains("The last snow melts") and shown.ends_with("!\n")
  })
}

// ## Autoplay

test "autoplay plays nothing while every person is away, and is only for a game in progress" {
  with_server(() => {
    _ = seat(["dahl"])
    expect send("dahl", "autoplay") == not_started

    workshop = start_alone()
    expect send("alder", "autoplay") == "The computer plays for the Alder family.\n"
    expect send("alder", "autoplay") == "Sorry, the computer is already playing for you.\n"
    expect send("alder", "look").ends_with("the computer plays for you. Type `back`.\n")
    expect send("alder", "back").ends_with("The Alder family is back.\n")
    shown = send("alder", "look")
    expect workshop.ends_with(shown) and shown.contains("The Alder family: 4 coins")

    for _ in 0..4 {
      _ = rest_three_winters(["alder"])
      _ = send("alder", "seal")
    }

    expect send("alder", "autoplay") == game_over
  })
}

test "a family on autoplay watches and isn't hurried, until a move of its own is accepted" {
  with_server(() => {
    keys = start_game()
    _ = send("cedar", "leave")
    _ = send("cedar", keys[2].resume_line)
    expect send("cedar", "autoplay") == "The computer plays for the Cedar family.\n"
    expect send("cedar", "roll 1") == "Sorry, no race is being run.\n"
    _ = send("cedar", "leave")
    _ = send("cedar", keys[2].resume_line)

    _ = send("alder", "race")
    expect send("alder", "hurry").starts_with("Hurry up, Birch! ")
    _ = send("birch", "race")
    expect receive("cedar").contains("The Cedar family brings ")

    expect send("cedar", "roll 1").contains("The Cedar family is back.\n")
    _ = send("cedar", "leave")
    expect send("cedar", keys[2].resume_line).ends_with("nobody waits for you. Type `back`.\n")
  })
}

test "when the last two type `autoplay` and `race` at once, the computer moves once" {
  with_server(() => {
    _ = start_game()
    _ = send("alder", "race")
    tries: List<(Text, Text)> = [("birch", "race"), ("cedar", "autoplay")]
    _ = simulate(only: [], () => tasks.map(tries, ((family, line)) => send(family, line)))

    news = receive("alder")
    expect news.count("The Cedar family brings ") == 1 and news.count(" up the hill.") == 2
    expect news.ends_with("> roll 1, 2, 3 or 4.\n")
  })
}

test "autoplay lasts through `quit` and a restart, keeps my will, and ends with `back`" {
  with_server(() => {
    keys = start_game()
    for _ in 0..2 { _ = all_send("rest") }

    // This leaves Cedar with a second sled in use, and 2 coins.
    riders = send("cedar", "look").lines().first_where(line => line.starts_with("  Riders: "))
    _ = send("cedar", "build Zephyr {riders?.words().get(1) else panic("no rider")}")
    _ = all_send("rest")
    shown = send("cedar", "look")
    sled = sled_owner_in(shown, "Cedar").sleds[0]
    ada = parents_in(shown, "Alder")[0].children[0]
    children = parents_in(shown, "Cedar").flat_map(parent => parent.children)

    for line in ["will {sled} {ada}", "autoplay", "quit"] { _ = send("cedar", line) }
    expect receive(each("alder", "birch")) == "The computer plays for the Cedar family.\n"
    power_loss()
    start([])

    for at in 0..2 { _ = send("{trio[at]} again", keys[at].resume_line) }
    _ = send("alder again", "seal")
    news = send("birch again", "seal")
    expect news.contains("Cedar: \"{sled} is left to {ada}.\"")
    will = news.cut_text("\"Zephyr is left to ").1 else panic("no will")
    expect will.cut('.').0.split_text(", or else ").map(heir => "{heir}").sorted()
      == children.sorted()
    expect news.lines().any(line => line.contains(" Cedar proposes ") and line.contains("2 coins"))

    _ = send("cedar again", keys[2].resume_line)
    for line in ["back", "leave"] { _ = send("cedar again", line) }
    _ = send("alder again", "race")
    expect not send("birch again", "race").contains("The Cedar family brings")
    expect send("birch again", "families").contains("The Cedar family: 2 coins")
  })
}
