// Handles one connection, from its first line to its goodbye. It reads and writes through a Link,
// and hands each line to commands.stet.
import net
import shared_state
import server/listener
import ./commands
import ./link { Ended, Link, leave_waitlist, max_line_size, read_line }
import ./protocol
import ./state { ClientId, Shared, State }

pub const options: listener.Options = listener.Options {
  shutdown_timeout: 4s,
  idle_timeout: 10m,  // A parked van may report seldom.
  read_timeout: 60s,
  files_per_connection: 0,
  memory_per_connection: 2 * max_line_size,
}

// However the connection ends, even in a panic, its Session is dropped. Its areas go too, unless
// they belong to a named subscription.
unique type Session { client: ClientId } cleanup disconnect(client)

fn connect() -> ClientId {
  claim State.connect returned result

  shared_state.change(Shared, (state, _) => state.connect())
}

fn disconnect(client: ClientId) {
  shared_state.change(Shared, (state, _) => state.disconnect(client, Clock.monotonic()))
  leave_waitlist(client)  // It may have been on that, or owed the turn that the others wait for.
}

pub fn handle_connection(edit connection: listener.Connection) {
  session = Session { client: connect() }
  var link = Link(session.client)
  loop {
    serve_next(edit link, edit connection) catch Ended(_) { return }
  }
}

fn serve_next(edit link: Link, edit connection: listener.Connection) {
  link.send_early_replies(edit connection)
  line = read_line(edit connection, link.client) else return link.send_notices(edit connection)
  gives_others_notices = protocol.first_word(line) is some("POS" | "FORGET")
  if gives_others_notices { link.give_way(edit connection) }
  link.send(edit connection, commands.answer(link.client, line))

  // Whoever makes a turn due waits behind those that were waiting already, or it could starve them.
  if gives_others_notices { link.give_way(edit connection) }
}

// The listener calls this whenever a connection ends, unless handle_connection returned normally.
pub fn send_goodbye(socket: net.Conn, reason: listener.EndReason) {
  word = match reason {
    :full => "full"
    :idle => "idle"
    :too_long => "too_long"
    :draining => "shutdown"
    :stopped(_) | :closed | :aborted => return
  }

  _ = Net.write(socket, "BYE {word}\n")
}
