// Jobs in the workshop: taking them back, and how a story tells of them.
import tasks
import server/scenarios { power_loss, start }
import ../main { with_server }
import ./helpers {
  all_send, attic_sled, game_over, not_started, receive, rest_three_winters, seat, send, start_game,
  trio,
}

with scenarios

const taken_back = "The Alder family takes back its last job.\n"
const no_job = "Sorry, you have no job to take back this winter.\n"
const second_thoughts = "On second thoughts, the last repair to its left runner was taken back."

// ## Taking back a job

// The family mends the left runner of the sled in its attic, and all three read the news.
fn mend_heirloom(family: Str) {
  sled = attic_sled(family)
  expect send(family, "mend {sled} left").starts_with("You have 3 coins left.\n")
  for listener in trio { _ = receive(listener) }
}

test "`undo` takes back a job once, and the table hears only of the one that's accepted" {
  with_server(() => {
    _ = start_game()
    expect send("alder", "look").ends_with(" build or undo.\n")
    expect send("alder", "help").contains("\n  undo ")
    at_first = send("alder", "families")
    mend_heirloom("alder")
    expect send("alder", "undo 2") == "Sorry, that one goes: undo\n"
    expect send("alder", "undo") == "You have 4 coins left.\n{taken_back}"
    expect send("alder", "undo") == no_job
    for rival in trio[1..] { expect receive(rival) == taken_back }
    expect send("alder", "families") == at_first
  })
}

test "after a restart, each family can take back its own job, and no other" {
  with_server(() => {
    keys = start_game()
    at_first = send("alder", "families")
    for family in ["alder", "birch"] { mend_heirloom(family) }
    birch_mended = send("birch", "look")
    power_loss()
    start([])

    for at, family in trio { _ = send("{family} again", keys[at].resume_line) }
    expect send("cedar again", "undo") == no_job
    expect send("alder again", "undo") == "You have 4 coins left.\n{taken_back}"
    expect send("birch again", "look") == taken_back + birch_mended
    expect send("birch again", "undo").starts_with("You have 4 coins left.\n")
    expect send("birch again", "families") == at_first
  })
}

test "`undo` is only for a family that's still in the workshop" {
  with_server(() => {
    _ = seat(["dahl"])
    expect send("dahl", "undo") == not_started

    _ = start_game()
    mend_heirloom("alder")
    _ = send("alder", each("race", "rest"))
    expect send("alder", "undo") == "Sorry, you've already left the workshop.\n"

    elsewhere = "Sorry, that's for the workshop, before a race.\n"
    _ = all_send("race")
    expect send("alder", "undo") == elsewhere
    for line in ["roll 1", "roll 1", "roll 1", "rest"] { _ = all_send(line) }
    expect all_send("rest").contains("\n> will") and send("alder", "undo") == elsewhere

    for _ in 0..3 {
      _ = all_send("seal")
      _ = rest_three_winters()
    }

    expect send("alder", "undo") == game_over
  })
}

test "an `undo` that's accepted ends autoplay, and one that's refused doesn't" {
  with_server(() => {
    _ = start_game()
    mend_heirloom("alder")
    _ = send("cedar", "rest")
    _ = send("alder", "autoplay")
    news = "The Alder family is back.\n{taken_back}"
    expect send("alder", "undo") == "You have 4 coins left.\n{news}"
    expect receive("birch").ends_with(news)
    expect send("cedar", "look").ends_with("Waiting for Alder, Birch.\n")

    _ = send("alder", "autoplay")
    expect send("alder", "undo") == no_job
    expect send("birch", "rest").contains("The Alder family brings ")
  })
}

test "a family that has left can resume, and its `undo` brings it back" {
  with_server(() => {
    keys = start_game()
    mend_heirloom("alder")
    _ = send("alder", "leave")
    _ = send("alder", keys[0].resume_line)
    expect send("alder", "undo")
      == "You have 4 coins left.\nThe Alder family is back.\n{taken_back}"
  })
}

test "when a rival and two of my connections type `undo` at once, each job is refunded once" {
  with_server(() => {
    keys = start_game()
    at_first = send("cedar", "families")
    for family in ["alder", "birch"] { mend_heirloom(family) }
    _ = send("phone", keys[0].resume_line)
    replies = simulate(only: [], () => {
      tasks.map(["alder", "phone", "birch"], connection => send(connection, "undo"))
    })

    expect replies.count(reply => reply.contains("You have 4 coins left.")) == 2
    expect replies[..2].count(reply => reply.contains(no_job)) == 1
    expect receive("cedar").count(" takes back ") == 2 and send("cedar", "families") == at_first
  })
}

// ## Repairs in a story

// Alder types these lines, with SLED for the sled in the attic. Returns its story for 1905.
fn story_after(lines: [Str]) -> List<Text> {
  sled = attic_sled("alder")
  for line in lines {
    expect not send("alder", line.replace("SLED", sled)).contains("Sorry")
  }

  this_year = send("alder", "story {sled}").cut_text("\n1905 ").1 else panic("nothing in 1905")
  this_year.cut_text("\nIt remembers").0.lines().map(line => "{line.trim()}")
}

test "a story counts two mends, and says that an `undo` took back just the last" {
  with_server(() => {
    _ = start_game()
    twice = "Its left runner was mended twice."
    expect story_after(["mend SLED left", "mend SLED left", "undo"]) == [twice, second_thoughts]
    expect story_after(["undo"]) == [twice, second_thoughts, second_thoughts]
  })
}

test "a story tells of one repair and its `undo`, and counts a part among others" {
  cases: List<(List<Str>, List<Text>)> = [
    (["mend SLED left", "undo"], ["Its left runner was mended.", second_thoughts]),
    (["replace SLED left", "undo"], ["It was given a new left runner.", second_thoughts]),
    (
      ["mend SLED left", "mend SLED right", "mend SLED left"],
      ["Its left runner (twice) and right runner were mended."],
    ),
  ]
  (lines, story) = cases[each(0..cases.size)]
  with_server(() => {
    _ = start_game()
    expect story_after(lines) == story
  })
}
