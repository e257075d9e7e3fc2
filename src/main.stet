// family-sled --listen HOST:PORT [--data DIR]
//
// Serves The Family Sled to players with a line-by-line client. README.md has the rules.
import cli
import net
import system
import tasks
import server/listener
import server/rules
import server/saved_state
import ./state { database }
import ./talk

data Options is cli.Cli {
  listen: net.Address,  // where players connect
  data: cli.File?,      // the folder that holds the games (data by default)
}

fn run_listener(address: net.Address) {
  has_listened = listener.serve(
    address.host,
    address.port,
    talk.options,
    port => Console.line("listening on {address.line_with_port(port)}"),
    connection => talk.handle_connection(edit connection),
    talk.send_goodbye,
    background: close_abandoned_rooms,
  )
  if not has_listened { tasks.quit(1) }
}

// A started game is spared for the first hour of each run, so that its players can return.
fn close_abandoned_rooms() {
  close_rooms(database.state().abandoned_rooms(Clock.now(), spares_games: true))
  while tasks.sleep(1h) is :woke { close_rooms(database.state().abandoned_rooms(Clock.now())) }
}

// Changes that are made together share a write to the disk, so even a slow one is soon done.
fn close_rooms(codes: [Text]) {
  _ = tasks.map(codes, max_tasks: 20, code => {
    database.change(rules.no_caller(), (state, tx) => state.close_if_abandoned(code, tx.now))
  }) catch e {
    Log.line("can't close an abandoned table: {e}")
  }
}

// The exit code is 2 for a bad option, 3 if the data is in use, 4 if it's damaged, and 1 for any
// other failure.
fn main() {
  system.private_file_modes()  // The saved games hold secret wills.
  options = cli.read<Options>("family-sled")
  data: Path = options.data?.path() else "data"
  with saved_state.Store = database.open_in(data, saved_state.Options {}) {
    database.upkeep().run(() => run_listener(options.listen))
  }
}
