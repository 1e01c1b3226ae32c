// Handles one connection: it reads each line, carries it out, and sends replies and notices.
import net
import runtime
import shared_state
import tasks
import server/config
import server/listener
import ./area { Area }
import ./grid { Point }
import ./link { Ended, Link, leave_line, max_line_size, read_line }
import ./memory { LatestCensus, Needs }
import ./polygon { Polygon, drawn_edges }
import ./protocol { Command, Drawing, Name, Refusal }
import ./state { ClientId, Shared, Sparse, State }
import ./subscriber { Output }

pub const options: listener.Options = listener.Options {
  shutdown_timeout: 4s,
  idle_timeout: 10m,  // A parked van may report seldom.
  read_timeout: 60s,
  files_per_connection: 0,
  memory_per_connection: 2 * max_line_size,
}

// However the connection ends, even in a panic, its Session is dropped. Its areas go too, unless
// they belong to a named subscription.
unique type Session { client: ClientId } cleanup disconnect(client)

fn connect() -> ClientId {
  claim State.connect returned result

  shared_state.change(Shared, (state, _) => state.connect())
}

fn disconnect(client: ClientId) {
  shared_state.change(Shared, (state, _) => state.disconnect(client, Clock.monotonic()))
  leave_line(client)  // It may have been in that, or owed the turn that the others wait for.
}

pub fn handle_connection(edit connection: listener.Connection) {
  session = Session { client: connect() }
  var link = Link(session.client)
  loop {
    serve_next(edit link, edit connection) catch Ended(_) { return }
  }
}

fn serve_next(edit link: Link, edit connection: listener.Connection) {
  link.send_early_replies(edit connection)
  line = read_line(edit connection, link.client) else return link.send_notices(edit connection)
  gives_others_notices = protocol.first_word(line) is some("POS" | "FORGET")
  if gives_others_notices { link.give_way(edit connection) }
  link.send(edit connection, answer(link.client, line))

  // Whoever makes a turn due waits behind those that were waiting already, or it could starve them.
  if gives_others_notices { link.give_way(edit connection) }
}

pub fn answer(client: ClientId, line: [u8]) -> Output {
  // Unless the reply is OK, no change was committed, whatever the reason for the refusal.
  claim result.text == "OK\n" or not shared_state.change returned _
  claim if result.text == "OK\n" { run returned _ }

  {
    // After a line that isn't a command, nothing more is run, as it may be some other protocol.
    command = protocol.parse(line) else return Output { text: "BYE bad\n", is_last: true }
    run(client, command)
  } catch refusal {
    return Output { text: "ERR {refusal.name}\n" }
  }

  Output { text: "OK\n" }
}

fn run(client: ClientId, command: Command) {
  // **OK means done.** Unless it's refused, a command is carried out as it was given.
  claim if succeeds {
    match command {
      :position(vehicle, position) => State.move_vehicle(_, _, vehicle, position) returned _
      :forget(vehicle) => State.forget_vehicle(_, _, vehicle) returned _
      :add_area(name, _) => State.add_area(_, client, name, _) returned _
      :redraw_area(name, _) => State.redraw_area(_, client, name, _, _) returned _
      :remove_area(name) => State.remove_area(_, client, name) returned _
      :open(credentials) => State.open(_, client, credentials, _) returned _
      :acknowledge(number) => State.acknowledge(_, client, number) returned _
      :resume(credentials, number) => State.resume(_, _, client, credentials, number) returned _
      :close => State.close(_, client) returned _
      :ping => true
    }
  }

  // **No van pays for memory.** Only a new vehicle is refused here, and the state only refuses a
  // known one's position if it's stale.
  claim if fails and command is :position(vehicle, position) {
    State.has_vehicle(_, vehicle) returned false
      or State.move_vehicle(_, _, vehicle, position) failed _
  }

  // Only a known vehicle's accepted position evicts anyone, and only while memory is short.
  claim before State.evict_largest(_, _) {
    State.has_vehicle returned true
      and State.move_vehicle returned _
      and last config.has_memory_for_growth returned false
  }

  // A position only ends a subscription that's away if the vehicle is known and memory is short.
  claim before State.end_away(_, clients) {
    clients.is_empty()
      or (State.has_vehicle returned true and config.has_memory_for_growth returned false)
  }

  claim before State.add_area(_, _, _, area) {
    command is :add_area(_, drawing) and is_as_drawn(area, drawing)
  }

  claim before State.redraw_area(_, _, _, area, _) {
    command is :redraw_area(_, drawing) and is_as_drawn(area, drawing)
  }

  match command {
    :position(vehicle, position) => {
      is_known = shared_state.read(Shared, state => state.has_vehicle(vehicle))
      if not is_known and not has_room_for_vehicle(position.point) { fail Refusal.full }

      // These end in the same change, so they stay if the position is refused.
      too_costly: List<ClientId> = if is_known {
        away_without_room(vehicle, position.point)
      } else {
        []
      }

      shared_state.change(Shared, (state, tx) => {
        state.end_away(too_costly)
        state.move_vehicle(edit tx, vehicle, position)
      })

      give_all_room_back()
      if is_known { make_room() }
    }
    :forget(vehicle) => {
      shared_state.change(Shared, (state, tx) => state.forget_vehicle(edit tx, vehicle))
      give_all_room_back()
    }
    :add_area(name, drawing) => {
      area = area_of(drawing)
      if not has_room_for_area(area) { fail Refusal.full }
      shared_state.change(Shared, (state, _) => state.add_area(client, name, area))
    }
    :redraw_area(name, drawing) => {
      area = area_of(drawing)
      has_memory = has_room_to_redraw(client, name, area)
      shared_state.change(Shared, (state, _) => state.redraw_area(client, name, area, has_memory))
    }
    :remove_area(name) => shared_state.change(Shared, (state, _) => state.remove_area(client, name))
    :open(credentials) => {
      has_memory = has_room(needs => needs.to_open())
      shared_state.change(Shared, (state, _) => state.open(client, credentials, has_memory))
    }
    :acknowledge(number) => {
      shared_state.change(Shared, (state, _) => state.acknowledge(client, number))
      free_acknowledged(client)
    }
    :resume(credentials, number) => {
      shared_state.change(Shared, (state, tx) => state.resume(edit tx, client, credentials, number))
      free_acknowledged(client)
    }
    :close => shared_state.change(Shared, (state, _) => state.close(client))
    :ping => {}
  }

  give_room_back(client)
}

spec fn is_as_drawn(area: Area, drawing: Drawing) -> Bool {
  area.margin == drawing.margin
    and area.polygon.edges == drawn_edges(drawing.outline, drawing.holes)
}

fn area_of(drawing: Drawing) -> Area {
  claim if succeeds { is_as_drawn(result, drawing) }

  polygon = Polygon(drawing.outline, drawing.holes) catch _ { fail Refusal.shape }
  Area { polygon, margin: drawing.margin }
}

// This takes many small changes, so that it works when memory is short.
fn free_acknowledged(client: ClientId) {
  while shared_state.change(Shared, (state, _) => state.free_some(client)) {}
}

fn give_all_room_back() {
  shrink(shared_state.read(Shared, state => state.sparse_tables()))
}

pub fn give_room_back(client: ClientId) {
  shrink(shared_state.read(Shared, state => state.sparse_tables_of(client)))
}

// Each takes a change of its own, so that this needs little memory. One that there's no room to
// copy waits until there is, or until more of its rows have gone.
fn shrink(tables: [Sparse]) {
  for table in tables {
    work = shared_state.read(Shared, state => memory.to_shrink(state, table))
    if config.has_memory_for_growth(work) {
      shared_state.change(Shared, (state, _) => state.shrink(table))
    }
  }
}

fn memory_needs() -> Needs {
  limit = runtime.read(:memory_limit)
  census = LatestCensus.get()
  shared_state.read(Shared, state => Needs(state, limit, census))
}

// An old census makes a FORGET seem larger than it can be. A new one takes a while, so that's only
// done when it could change the answer.
fn has_room(bytes: fn(Needs) -> Int) -> Bool {
  claim result or last config.has_memory_for_growth returned false

  needs = memory_needs()
  if config.has_memory_for_growth(bytes(needs)) { return true }
  if not config.has_memory_for_growth(bytes(needs.at_best())) { return false }
  LatestCensus.set(shared_state.read(Shared, state => state.take_census()))
  config.has_memory_for_growth(bytes(memory_needs()))
}

fn has_room_for_vehicle(point: Point) -> Bool {
  needs = memory_needs()

  // It takes a while to count a vehicle's areas, and there's usually room for it to be in them all.
  if config.has_memory_for_growth(needs.to_add_vehicle(needs.areas)) { return true }
  areas = shared_state.read(Shared, state => state.areas_around(point))
  has_room(latest => latest.to_add_vehicle(areas))
}

fn has_room_for_area(area: Area) -> Bool {
  vehicles = shared_state.read(Shared, state => state.vehicles_within(area.polygon.bounds))
  has_room(needs => needs.to_add_area(area.corners(), vehicles))
}

fn has_room_to_redraw(client: ClientId, name: Name, area: Area) -> Bool {
  needs = memory_needs()

  // It takes a while to count those that change sides, and there's usually room for all to enter.
  if config.has_memory_for_growth(needs.to_add_area(area.corners(), needs.vehicles)) { return true }
  effect = shared_state.read(Shared, state => state.effect_of_redraw(client, name, area))
  effect is some(it) and has_room(latest => latest.to_redraw_area(it))
}

// A POS with too many notices runs out of memory, and its sender is reset. No subscription that's
// away may cause that, so this returns those that have to end first, the largest share first.
fn away_without_room(vehicle: Name, to: Point) -> List<ClientId> {
  claim result.is_empty() or config.has_memory_for_growth returned false

  if not shared_state.read(Shared, state => state.is_anyone_away()) { return [] }

  // It takes a while to count a path's notices, and there's usually room for the most there can be.
  needs = memory_needs()
  if has_room_for_notices(needs, needs.most_notices()) { return [] }
  var away = shared_state.read(Shared, state => state.shares(vehicle, to, is_away: true))
  if away.is_empty() { return [] }
  held = shared_state.read(Shared, state => state.shares(vehicle, to, is_away: false))

  var notices = (held + away).sum(share => share.notices), clients = List<ClientId>()
  while not has_room_for_notices(needs, notices) {
    largest = away.pop() else break
    clients.push(largest.client)
    notices -= largest.notices
  }

  clients
}

fn has_room_for_notices(needs: Needs, notices: Int) -> Bool {
  claim result or config.has_memory_for_growth returned false

  notices <= needs.safe_notices or config.has_memory_for_growth(needs.to_announce(notices))
}

// A position takes its memory from the room that's kept free, and this then restores that. Since it
// comes afterward, a position that's refused, or that runs out of memory, cuts nobody off.
fn make_room() {
  while not has_room(needs => needs.to_keep_free()) {
    if not shared_state.change(Shared, (state, tx) => state.evict_largest(edit tx)) { return }
  }
}

// Ends each subscription once it has been away for `keep`. Nothing has to wake this, since one that
// goes away while it sleeps is due later than it is.
pub fn expire_subscriptions(keep: Duration) {
  var pause = keep
  while tasks.sleep(pause) is :woke {
    pause = tasks.isolated(() => expire_overdue(keep)) catch stop {
      Log.line("couldn't end the overdue subscriptions, and will try again: {stop}")
      1s
    }
  }
}

// Returns the time until another could be due.
fn expire_overdue(keep: Duration) -> Duration {
  now = Clock.monotonic()
  shared_state.change(Shared, (state, _) => state.expire(now - keep))
  shared_state.read(Shared, state => state.earliest_departure(now)) + keep - now
}

// The listener calls this whenever a connection ends, unless handle_connection returned normally.
pub fn send_goodbye(socket: net.Conn, reason: listener.EndReason) {
  word = match reason {
    :full => "full"
    :idle => "idle"
    :too_long => "too_long"
    :draining => "shutdown"
    :stopped(_) | :closed | :aborted => return
  }

  _ = Net.write(socket, "BYE {word}\n")
}
