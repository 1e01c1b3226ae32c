// Handles one connection: it reads each line, carries it out, and sends replies and notices.
import net
import shared_state
import server/listener
import ./area { Area }
import ./polygon { Polygon }
import ./protocol { Command, Drawing, Refusal }
import ./state { ClientId, Shared }

const max_line_size = 64 << 10

pub const options: listener.Options = listener.Options {
  shutdown_timeout: 4s,
  idle_timeout: 10m,  // A parked van may report seldom.
  read_timeout: 60s,
  files_per_connection: 0,
  memory_per_connection: 2 * max_line_size,
}

// However the connection ends, even in a panic, its Session is dropped, and its areas go too.
unique type Session { client: ClientId } cleanup disconnect(client)

fn disconnect(client: ClientId) {
  shared_state.change(Shared, (state, _) => state.disconnect(client))
}

pub fn handle_connection(edit connection: listener.Connection) {
  session = Session { client: shared_state.change(Shared, (state, _) => state.connect()) }
  loop {
    line = next_line(edit connection, session.client)
    reply = answer(session.client, line)

    // Notices go ahead of the reply, so a client that has its reply has heard all that came before.
    send_notices(edit connection, session.client)

    // The client may be speaking some other protocol, so nothing more that it sends is run.
    connection.send(reply else return connection.send("BYE bad\n"))
  }
}

// Waits for the client's next line, and meanwhile sends its notices.
fn next_line(edit connection: listener.Connection, client: ClientId) -> List<u8> {
  if shared_state.read(Shared, state => state.is_subscriber(client)) {
    connection.idle_timeout = forever  // It may only listen. TCP keepalive drops a dead one.
  }

  loop {
    connection.mark_idle()  // A shutdown doesn't wait for a connection that is between requests.
    line =
      connection.read_line_or(max_line_size, state.output_signal(client), () => has_output(client))
    if line is some(whole) { return whole }
    send_notices(edit connection, client)
  }
}

fn has_output(client: ClientId) -> Bool {
  shared_state.read(Shared, state => state.has_output(client))
}

fn send_notices(edit connection: listener.Connection, client: ClientId) {
  if not has_output(client) { return }
  connection.send(shared_state.change(Shared, (state, _) => state.take_output(client)))
}

// Returns none if the line isn't a command.
fn answer(client: ClientId, line: [u8]) -> Text? {
  run(client, try protocol.parse(line)) catch refusal { return "ERR {refusal.name}\n" }
  "OK\n"
}

fn run(client: ClientId, command: Command) {
  match command {
    :position(vehicle, position) =>
      shared_state.change(Shared, (state, tx) => state.move_vehicle(edit tx, vehicle, position))
    :forget(vehicle) =>
      shared_state.change(Shared, (state, tx) => state.forget_vehicle(edit tx, vehicle))
    :add_area(name, Drawing { outline, holes, margin }) => {
      polygon = Polygon(outline, holes) catch _ { fail Refusal.shape }
      shared_state.change(Shared, (state, _) => state.add_area(client, name, Area {
        polygon,
        margin,
      }))
    }
    :remove_area(name) => shared_state.change(Shared, (state, _) => state.remove_area(client, name))
    :ping => {}
  }
}

// The listener calls this whenever a connection ends, unless handle_connection returned normally.
pub fn send_goodbye(socket: net.Conn, reason: listener.EndReason) {
  word = match reason {
    :full => "full"
    :idle => "idle"
    :too_long => "too_long"
    :draining => "shutdown"
    :stopped(_) | :closed | :aborted => return
  }

  _ = Net.write(socket, "BYE {word}\n")
}
