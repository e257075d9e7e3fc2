// Scenes of the server starting and stopping. Those in scenes/ run it by `with_server` too.
import server/scenarios { run_command, start_command, wait_for }
import ./scenes/helpers { receive, seat, send, start_game }

with scenarios

pub fn with_server(scenario: fn()) {
  scenarios.run(main, settings: ["--listen", "127.0.0.1:8090"], scenario)
}

test "with no `--listen` the exit code is 2, and on a data folder that's in use it's 3" {
  with_server(() => {
    expect run_command("").exit_code == 2
    expect run_command("--listen 127.0.0.1:8091").exit_code == 3
  })
}

test "on SIGTERM, each connection is told that the server is stopping, and the exit code is 0" {
  scenarios.run(main, autostart: false, () => {
    server = start_command("--listen 127.0.0.1:8090")
    wait_for(5s, () => server.stdout().starts_with("listening on "))
    _ = seat(["alder"])
    _ = receive("stranger")

    server.signal(:term)
    expect server.wait_for_exit(10s) == 0
    for connection in ["alder", "stranger"] {
      expect receive(connection) == "The server is stopping. Your game is saved.\n"
    }
  })
}

// This runs many times, with a crash, a power loss or a bad disk at each write in turn.
test "whatever fails, a move that was answered is kept" {
  with_server(() => {
    keys = start_game()
    reply = simulate(() => send("alder", "rest"))

    view = send("again", keys[0].resume_line)
    was_kept = view.ends_with("Waiting for Birch, Cedar.\n")
    was_dropped = view.contains("\n> race")
    expect was_kept or (was_dropped and not reply.contains("Waiting for"))
  })
}
