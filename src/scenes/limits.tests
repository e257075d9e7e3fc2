// The limits on what one connection, seat or address may send.
import random
import server/scenarios { close, wait, write_bytes }
import ../main { with_server }
import ./helpers { receive, seat, send, start_game, visit }

with scenarios

const too_many_requests = "Sorry, that's too many seat requests. Try again later.\n"

test "a line may have 400 bytes, and a longer one ends only that connection" {
  with_server(() => {
    keys = seat(["alder", "birch"])
    expect send("alder", "say {"a".repeat(396)}") == "[Alder] {"a".repeat(396)}\n"
    expect send("alder", "say {"a".repeat(397)}") == "That line is too long. Goodbye.\n"
    expect send("again", keys[0].resume_line).contains("Welcome back, Alder family.")
  })
}

test "ten silent minutes end a connection that has no seat, but two hours don't end a player's" {
  with_server(() => {
    _ = seat(["alder"])
    _ = receive("stranger")
    wait(9m)
    early = write_bytes("stranger", "", 1s)
    expect early.bytes().is_empty() and not early.is_closed()

    wait(1m)
    late = write_bytes("stranger", "", 1s)
    expect late.bytes().utf8() == "You've been quiet for a long time. Goodbye.\n"
    expect late.is_closed()

    wait(2h, jumps: 5)
    expect send("alder", "say Hello") == "[Alder] Hello\n"
  })
}

test "one address can open only so many tables, and one seat can talk only so fast" {
  with_server(() => {
    _ = seat(["alder"])
    flood = send("alder", "say hi\n".repeat(300))
    expect flood.count("[Alder] hi") >= 200 and flood.contains("Sorry, that's too many commands.")

    _ = receive("birch")  // The welcome comes well before the replies to so many lines.
    replies = send("birch", "new birch\nleave\n".repeat(30))
    expect replies.count("You are the Birch") == 29 and replies.contains("too many new tables")
  })
}

// ## Asking for a seat

test "a stranger at my address can't use up my `resume`, or tell which codes are in use" {
  with_server(() => {
    keys = start_game()
    close("birch")
    expect visit("join BBBBBB Zed\n".repeat(130)).ends_with(too_many_requests)
    for line in ["resume {keys[1].code} 00", "resume BBBBBB 00", "new Zed"] {
      expect visit(line) == too_many_requests
    }

    expect visit(keys[1].resume_line).starts_with("Welcome back, Birch family.")
  })
}

test "a seat can be resumed 120 times a minute, which costs nobody else anything" {
  with_server(() => {
    keys = start_game()
    for n in 1..=130 {
      reply = visit(keys[0].resume_line)
      expect if n <= 120 { reply.starts_with("Welcome back") } else { reply == too_many_requests }
    }

    expect visit(keys[1].resume_line).starts_with("Welcome back, Birch family.")
    expect visit("new Zed").starts_with("You are the Zed family.")
    wait(1m)
    expect visit(keys[0].resume_line).starts_with("Welcome back, Alder family.")
  })
}

test "in any mix of requests for a seat, each is refused just when its own allowance is spent" {
  var luck = random.new(each(0..12))
  with_server(() => {
    keys = start_game()
    (code, other_code) = (keys[0].code, seat(["dahl"])[0].code)

    // Each request, and whom it counts against.
    requests: List<(Text, Text)> = [
      (keys[0].resume_line, "Alder"),
      (keys[1].resume_line, "Birch"),
      (keys[1].resume_line.upper_ascii(), "Birch"),
      (keys[1].resume_line.replace(code, other_code), "address"),
      (keys[1].resume_line.replace(code, "BBBBBB"), "address"),
      ("resume {code} 00", "address"),
      ("join {code} Zed", "address"),
      ("join {other_code} Zed", "address"),
      ("join BBBBBB Zed", "address"),
      ("new Zed", "address"),
    ]
    var spent = Map<Text, Int>()
    spent["address"] = 4
    began = Clock.now()
    for _ in 0..16 {
      (line, payer) = requests[luck.below(requests.size)]
      tries = [1, 7, 50, 121][luck.below(4)]
      edit used = spent.get_or_insert(payer, 0)
      allowed = min(tries, 120 - used)
      used += allowed
      expect visit("{line}\nleave\n".repeat(tries)).count(too_many_requests) == tries - allowed
    }

    expect Clock.now() - began < 50s  // Nothing that was spent has come back.
  })
}
