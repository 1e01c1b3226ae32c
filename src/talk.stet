// Handles one connection: it reads each line, carries it out, and sends replies and notices.
import net
import shared_state
import server/config
import server/listener
import ./area { Area }
import ./memory
import ./polygon { Polygon, drawn_edges }
import ./protocol { Command, Drawing, Refusal }
import ./state { ClientId, Shared, State }
import ./subscriber { Output }

const max_line_size = 64 << 10

pub const options: listener.Options = listener.Options {
  shutdown_timeout: 4s,
  idle_timeout: 10m,  // A parked van may report seldom.
  read_timeout: 60s,
  files_per_connection: 0,
  memory_per_connection: 2 * max_line_size,
}

// However the connection ends, even in a panic, its Session is dropped, and its areas go too.
unique type Session { client: ClientId } cleanup disconnect(client)

fn connect() -> ClientId {
  claim State.connect returned result

  shared_state.change(Shared, (state, _) => state.connect())
}

fn disconnect(client: ClientId) {
  shared_state.change(Shared, (state, _) => state.disconnect(client))
}

pub fn handle_connection(edit connection: listener.Connection) {
  session = Session { client: connect() }
  client = session.client
  loop {
    // Without a line, there are notices to send.
    line = read_line_or_notices(edit connection, client)
    reply = if line is some(whole) { answer(client, whole) } else { Output { text: "" } }

    // Notices go ahead of the reply, so a client that has its reply has heard all that came before.
    loop {
      notices = take_notices(client)
      connection.send(notices.text)
      if notices.is_last { return }
      if not notices.has_more { break }
    }

    connection.send(reply.text)
    if reply.is_last { return }
  }
}

fn read_line_or_notices(edit connection: listener.Connection, client: ClientId) -> List<u8>? {
  if shared_state.read(Shared, state => state.is_subscriber(client)) {
    connection.idle_timeout = forever  // It may only listen. TCP keepalive drops a dead one.
  }

  connection.mark_idle()  // A shutdown doesn't wait for a connection that is between requests.
  signal = state.output_signal(client)
  connection.read_line_or(max_line_size, signal, () => has_notices(client)) catch :draining {
    // A shutdown stops the reading, but the notices that are waiting still go out.
    if has_notices(client) { none } else { fail listener.EndReason.draining }
  }
}

fn has_notices(client: ClientId) -> Bool {
  shared_state.read(Shared, state => state.has_output(client))
}

fn take_notices(client: ClientId) -> Output {
  if not has_notices(client) { return Output { text: "" } }
  shared_state.change(Shared, (state, _) => state.take_output(client))
}

fn answer(client: ClientId, line: [u8]) -> Output {
  // Unless the reply is OK, no change was committed, whatever the reason for the refusal.
  claim result.text == "OK\n" or not shared_state.change returned _
  claim if result.text == "OK\n" { run returned _ }

  {
    // After a line that isn't a command, nothing more is run, as it may be some other protocol.
    command = protocol.parse(line) else return Output { text: "BYE bad\n", is_last: true }
    run(client, command)
  } catch refusal {
    return Output { text: "ERR {refusal.name}\n" }
  }

  Output { text: "OK\n" }
}

fn run(client: ClientId, command: Command) {
  // **OK means done.** Unless it's refused, a command is carried out as it was given.
  claim if succeeds {
    match command {
      :position(vehicle, position) => State.move_vehicle(_, _, vehicle, position) returned _
      :forget(vehicle) => State.forget_vehicle(_, _, vehicle) returned _
      :add_area(name, _) => State.add_area(_, client, name, _) returned _
      :remove_area(name) => State.remove_area(_, client, name) returned _
      :ping => true
    }
  }

  claim before State.add_area(_, _, _, added) {
    command is :add_area(_, drawing)
      and added.margin == drawing.margin
      and added.polygon.edges == drawn_edges(drawing.outline, drawing.holes)
  }

  match command {
    :position(vehicle, position) => {
      check_memory()
      shared_state.change(Shared, (state, tx) => state.move_vehicle(edit tx, vehicle, position))
    }
    :forget(vehicle) =>
      shared_state.change(Shared, (state, tx) => state.forget_vehicle(edit tx, vehicle))
    :add_area(name, Drawing { outline, holes, margin }) => {
      polygon = Polygon(outline, holes) catch _ { fail Refusal.shape }
      area = Area { polygon, margin }
      check_memory(shared_state.read(Shared, state => memory.to_add(state, area)))
      shared_state.change(Shared, (state, _) => state.add_area(client, name, area))
    }
    :remove_area(name) => shared_state.change(Shared, (state, _) => state.remove_area(client, name))
    :ping => {}
  }
}

// Refuses a command unless memory has room for it, besides what has to be kept free.
fn check_memory(bytes: Int = 0) {
  kept_free = shared_state.read(Shared, state => memory.to_keep_free(state))
  if not config.has_memory_for_growth(kept_free + bytes) { fail Refusal.full }
}

// The listener calls this whenever a connection ends, unless handle_connection returned normally.
pub fn send_goodbye(socket: net.Conn, reason: listener.EndReason) {
  word = match reason {
    :full => "full"
    :idle => "idle"
    :too_long => "too_long"
    :draining => "shutdown"
    :stopped(_) | :closed | :aborted => return
  }

  _ = Net.write(socket, "BYE {word}\n")
}
