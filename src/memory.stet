// Every decision about memory: what's let in, when room is given back, and who is cut off. Each
// compares what needs.stet asks for with what's free now.
import runtime
import shared_state
import server/config
import ./area { Area }
import ./grid { Point }
import ./needs { Needs, to_shrink }
import ./protocol { Name }
import ./state { Census, ClientId, Shared }

// This isn't part of the state, since a refused command may take a census but changes nothing
// there.
pub shared port LatestCensus = CensusRecord { get, set }

pub type CensusRecord { census: Census = Census {} }

pub fn CensusRecord.new() -> CensusRecord { CensusRecord {} }

fn CensusRecord.get(self) -> Census { @census }

fn CensusRecord.set(edit self, census: Census) { @census = census }

fn memory_needs() -> Needs {
  limit = runtime.read(:memory_limit)
  census = LatestCensus.get()
  shared_state.read(Shared, state => Needs(state, limit, census))
}

// An old census makes a FORGET seem larger than it can be. A new one takes a while, so that's only
// done when it could change the answer.
fn has_room(bytes: fn(Needs) -> Int) -> Bool {
  claim result or last config.has_memory_for_growth returned false

  needs = memory_needs()
  if config.has_memory_for_growth(bytes(needs)) { return true }
  if not config.has_memory_for_growth(bytes(needs.at_best())) { return false }
  LatestCensus.set(shared_state.read(Shared, state => state.take_census()))
  config.has_memory_for_growth(bytes(memory_needs()))
}

// ## Letting in something new

pub fn has_room_for_vehicle(point: Point) -> Bool {
  needs = memory_needs()

  // It takes a while to count a vehicle's areas, and there's usually room for it to be in them all.
  if config.has_memory_for_growth(needs.to_add_vehicle(needs.areas)) { return true }
  areas = shared_state.read(Shared, state => state.areas_around(point))
  has_room(latest => latest.to_add_vehicle(areas))
}

pub fn has_room_for_area(area: Area) -> Bool {
  vehicles = shared_state.read(Shared, state => state.vehicles_within(area.polygon.bounds))
  has_room(needs => needs.to_add_area(area.corners(), vehicles))
}

pub fn has_room_to_redraw(client: ClientId, name: Name, area: Area) -> Bool {
  needs = memory_needs()

  // It takes a while to count those that change sides, and there's usually room for all to enter.
  if config.has_memory_for_growth(needs.to_add_area(area.corners(), needs.vehicles)) { return true }
  effect = shared_state.read(Shared, state => state.effect_of_redraw(client, name, area))
  effect is some(it) and has_room(latest => latest.to_redraw_area(it))
}

pub fn has_room_to_open() -> Bool { has_room(needs => needs.to_open()) }

// ## Giving room back

// This takes many small changes, so that it works when memory is short.
pub fn free_acknowledged(client: ClientId) {
  while shared_state.change(Shared, (state, _) => state.free_some(client)) {}
}

// Whose tables may have lost rows. A POS or a FORGET can take them from anyone's.
pub type Scope = everyone | only(ClientId)

// Shrinks the tables that have become sparse. Rows go when a command is accepted and when a
// connection takes its notices, so this is called once after each of those.
//
// Each table takes a change of its own, so that this needs little memory. One that there's no room
// to copy waits until there is, or until more of its rows have gone.
pub fn give_room_back(scope: Scope) {
  tables = shared_state.read(Shared, state => match scope {
    :everyone => state.sparse_tables()
    :only(client) => state.sparse_tables_of(client)
  })

  for table in tables {
    work = shared_state.read(Shared, state => to_shrink(state, table))
    if config.has_memory_for_growth(work) {
      shared_state.change(Shared, (state, _) => state.shrink(table))
    }
  }
}

// ## Cutting off

// A POS with too many notices runs out of memory, and its sender is reset. No subscription that's
// away may cause that, so this returns those that have to end first, the largest share first.
pub fn away_without_room(vehicle: Name, to: Point) -> List<ClientId> {
  claim result.is_empty() or config.has_memory_for_growth returned false

  if not shared_state.read(Shared, state => state.is_anyone_away()) { return [] }

  // It takes a while to count a path's notices, and there's usually room for the most there can be.
  needs = memory_needs()
  if has_room_for_notices(needs, needs.most_notices()) { return [] }
  var away = shared_state.read(Shared, state => state.shares(vehicle, to, is_away: true))
  if away.is_empty() { return [] }
  connected = shared_state.read(Shared, state => state.shares(vehicle, to, is_away: false))

  var notices = (connected + away).sum(share => share.notices), clients = List<ClientId>()
  while not has_room_for_notices(needs, notices) {
    largest = away.pop() else break
    clients.push(largest.client)
    notices -= largest.notices
  }

  clients
}

fn has_room_for_notices(needs: Needs, notices: Int) -> Bool {
  claim result or config.has_memory_for_growth returned false

  notices <= needs.safe_notices or config.has_memory_for_growth(needs.to_announce(notices))
}

// A position takes its memory from the room that's kept free, and this then restores that. Since it
// comes afterward, a position that's refused, or that runs out of memory, cuts nobody off.
pub fn make_room() {
  while not has_room(needs => needs.to_keep_free()) {
    if not shared_state.change(Shared, (state, tx) => state.evict_largest(edit tx)) { return }
  }
}
