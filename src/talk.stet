// Handles one connection. A command is answered only once what it changed is safely on disk.
import error
import net
import server/listener
import server/rules
import ./protocol { Request }
import ./refusal { Refusal }
import ./rooms
import ./state { database }

const max_line_size = 400

pub const options: listener.Options = listener.Options {
  idle_timeout: 10m,
  read_timeout: 10m,
  shutdown_timeout: 4s,
}

const welcome = """
  THE FAMILY SLED
  Type `new FAMILY` to open a table.
  """

pub fn handle_connection(edit connection: listener.Connection) {
  connection.send("{welcome}\n")
  loop {
    connection.mark_idle()
    line = connection.read_line(max_line_size)
    reply = {
      match protocol.parse(line) else continue {
        :quit => return connection.send("Goodbye.\n")
        :new_table(family) => {
          key = rooms.new_key()
          ticket = database.change(rules.no_caller(), (state, _) => state.open_room(family, key))
          "You are the {family} family, at table {ticket.code}."
        }
      }
    } catch e {
      match e {
        Refusal(refusal) => "Sorry, {refusal.reason}"
        error.Error(failure) => explain_failed_save(failure)
        listener.EndReason(reason) => fail reason
      }
    }

    connection.send("{reply}\n")
  }
}

fn explain_failed_save(failure: error.Error) -> Text {
  Log.line("can't save a change: {failure}")
  if failure.had_no_effect() { return "Sorry, that couldn't be saved. Try again later." }
  "Sorry, that may or may not have been saved."
}

pub fn send_goodbye(socket: net.Conn, reason: listener.EndReason) {
  match reason {
    :full => _ = Net.write(socket, "The server is full. Try again later.\n")
    :idle => _ = Net.write(socket, "You've been quiet for a long time. Goodbye.\n")
    :draining => _ = Net.write(socket, "The server is stopping. Your game is saved.\n")
    :too_long | :stopped(_) | :closed | :aborted => {}
  }
}
