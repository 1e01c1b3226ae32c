// Handles one connection: it reads each line, carries it out, and sends the reply.
import net
import shared_state
import server/listener
import ./protocol { Command }
import ./state { Shared }

const max_line_size = 64 << 10

pub const options: listener.Options = listener.Options {
  shutdown_timeout: 4s,
  idle_timeout: 10m,  // A parked van may report seldom.
  read_timeout: 60s,
  files_per_connection: 0,
  memory_per_connection: 2 * max_line_size,
}

pub fn handle_connection(edit connection: listener.Connection) {
  loop {
    connection.mark_idle()  // A shutdown doesn't wait for a connection that is between requests.
    line = connection.read_line(max_line_size)

    // The client may be speaking some other protocol, so nothing more that it sends is run.
    reply = answer(line) else return connection.send("BYE bad\n")
    connection.send(reply)
  }
}

// Returns none if the line isn't a command.
fn answer(line: [u8]) -> Text? {
  run(try protocol.parse(line)) catch refusal { return "ERR {refusal.name}\n" }
  "OK\n"
}

fn run(command: Command) {
  match command {
    :position(vehicle, position) =>
      shared_state.change(Shared, (state, _) => state.move_vehicle(vehicle, position))
    :ping => {}
  }
}

// The listener calls this whenever a connection ends, unless handle_connection returned normally.
pub fn send_goodbye(socket: net.Conn, reason: listener.EndReason) {
  word = match reason {
    :full => "full"
    :idle => "idle"
    :too_long => "too_long"
    :draining => "shutdown"
    :stopped(_) | :closed | :aborted => return
  }

  _ = Net.write(socket, "BYE {word}\n")
}
