// Starts the real main for every scene, and tests how it stops. scenes/ has the other scenes.
import server/scenarios
import ./scenes/helpers { send, start_game }

with scenarios

pub fn with_server(scenario: fn()) {
  scenarios.run(main, settings: ["--listen", "127.0.0.1:8090"], scenario)
}

// This runs many times, with a crash, a power loss or a bad disk at each write in turn.
test "whatever fails, a move that was answered is kept" {
  with_server(() => {
    keys = start_game()
    reply = simulate(() => send("alder", "rest"))

    view = send("again", keys[0].resume_line)
    was_kept = view.ends_with("Waiting for Birch, Cedar.\n")
    was_dropped = view.contains("\n> race")
    expect was_kept or (was_dropped and not reply.contains("Waiting for"))
  })
}
