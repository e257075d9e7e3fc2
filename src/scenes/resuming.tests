// Getting a seat back.
import tasks
import server/scenarios { close, power_loss, send_sigterm, set_disk_fault, start, wait }
import ../main { with_server }
import ./helpers {
  Key, receive, rest_three_winters, seat, send, start_game, trio, visit, wrong_key,
}

with scenarios

test "only a seat's key gets it back, even after a power failure" {
  with_server(() => {
    keys = seat(["alder", "birch"])
    power_loss()
    start([])

    code = keys[0].code
    expect send("thief", "resume {code} 00").ends_with(wrong_key)
    expect send("thief", "join {code} BIRCH").starts_with("Sorry, that table already has")
    expect send("back", keys[1].resume_line).contains("Welcome back, Birch family.")
    expect send("back", "say Here") == "[Birch] Here\n"
  })
}

test "resuming makes no news and changes nothing, and works while the disk is failing" {
  with_server(() => {
    keys = start_game()
    before = [send("birch", "look"), send("birch", "families")]
    set_disk_fault(each(:ok, :full, :error))
    for phone in ["phone", "second phone"] {
      _ = receive(phone)
      shown = send(phone, keys[1].resume_line)
      expect shown.starts_with("Welcome back, Birch family.\n") and shown.ends_with(before[0])
      expect [send(phone, "look"), send(phone, "families")] == before
    }

    for family in trio { expect receive(family) == "" }
  })
}

test "when two resume just as a third moves, the move is kept, and each hears of it once" {
  with_server(() => {
    keys = start_game()
    tries: List<(Text, Text)> = [
      ("phone", keys[1].resume_line),
      ("alder", "rest"),
      ("tablet", keys[2].resume_line),
    ]
    replies = simulate(only: [], () => tasks.map(tries, ((device, line)) => send(device, line)))

    for at in 0..3 {
      expect (replies[at] + receive(tries[at].0)).count("Alder family stays by the stove") == 1
    }

    expect send("alder", "look").ends_with("Waiting for Birch, Cedar.\n")
  })
}

// ## The news on resuming

fn lines_of(text: Str) -> List<Text> { text.lines().map(line => "{line}") }

// Returns the news in what a connection was sent, without the question that ends it.
fn news_in(shown: Str, connection: Str) -> List<Text> {
  lines_of(shown.strip_suffix(send(connection, "look")) else panic("no question"))
}

// Resumes a seat in a started game, and hangs up. Returns the news that came after the greeting.
fn recap(key: Key) -> List<Text> {
  _ = receive("reader")
  lines = news_in(send("reader", key.resume_line), "reader")
  close("reader")
  expect lines[0].starts_with("Welcome back, ")
  lines[1..]
}

test "after sealing and hanging up, I still hear the wills read" {
  with_server(() => {
    five = trio + ["dahl", "elm"]
    keys = seat(five)
    _ = send("alder", "start")
    _ = rest_three_winters(five)

    // A second connection of Birch's only listens.
    for line in ["", keys[1].resume_line] { _ = send("watcher", line) }
    _ = send("alder", "seal")
    close("alder")
    for family in five[1..] { _ = send(family, "seal") }
    heard = news_in(receive("watcher"), "watcher")
    expect heard[0] == "The Alder family seals its plans." and heard.size > 20
    send_sigterm()
    start([])

    expect recap(keys[0]) == heard
    expect visit(keys[0].resume_line).contains("\n> race")
    raced = visit("{keys[0].resume_line}\nrace").lines().last() else panic("no news")
    expect raced.ends_with(" up the hill.") and recap(keys[0]) == (heard + [raced]).last_items(20)
  })
}

test "until I make a final choice of my own, the news starts where I sat down" {
  is_made_away = each(false, true)
  with_server(() => {
    keys = start_game()
    close("birch")
    for line in ["race", "hurry", "say Hello?\n".repeat(20)] { _ = send("alder", line) }
    if is_made_away {
      _ = send("cedar", "race")
      wait(1m)
      expect send("alder", "hurry").contains("Ready, steady, GO!")
    }

    news = recap(keys[1])
    expect news[0] == "The Birch family sits down. At the table: Alder, Birch."
    expect news.any(line => line.starts_with("Hurry up, Birch, Cedar!"))
  })
}

test "`resume` says how many lines I missed, beyond the 500 that are kept" {
  with_server(() => {
    keys = start_game()
    _ = send("alder", "race")
    close("alder")
    var said = List<Text>()
    for round in 0..4 {
      (family, key) = (["Birch", "Cedar"][round % 2], keys[1 + round % 2])
      messages = List.filled_by(150, at => "{round}.{at}")
      _ = visit("{key.resume_line}\nsay {messages.join("\nsay ")}")
      said.append(messages.map(message => "[{family}] {message}"))
      wait(15s)
    }

    expect recap(keys[0]) == ["(You fell behind, and missed 101 lines.)"] + said[100..]
  })
}
