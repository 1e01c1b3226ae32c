// How much memory to keep free. A command that runs out costs its sender the connection, and a
// known vehicle's POS, a REMOVE and a FORGET can't be refused, so there's always room for those.
//
// These sizes are in bytes, and were found by trial. The scripts try them on the built server.
import ./state { Census, Sparse, State }
import ./subscriber { Effect, Subscriber }

const growth_per_row = 48          // to double a table or a queue, which all may do at one position
const growth_per_vehicle = 96      // to double the table of vehicles
const growth_per_area = 160        // to double one subscriber's table of areas
const line_per_notice = 192        // to hold the longest notice until it's sent
const work_per_area = 1536         // to work out and record a notice, when each has its own area
const work_per_named_area = 2176   // the same, when each is numbered, and so has its own row too
const work_per_vehicle = 640       // to work out and record a notice, when all have one area
const work_per_subscriber = 4096   // to copy a subscriber's row
const room_per_visit = 640         // a new visit, its ENTER, and what's then kept free for it
const room_per_first_visit = 1024  // the same, in an area that was empty
const copies_of_text = 3           // that shrinking makes, as it's computed and then committed
const room_per_sender = 64 << 10   // what a connection holds while its subscriber isn't reading

// Room is kept for a POS with this many notices, under a limit on memory. README.md promises it.
fn safe_notices(limit: Int?) -> Int {
  most = 25_000
  if limit is some(bytes) { min(12_000 * (bytes >> 20) / 64, most) } else { most }
}

// Returns the room that it takes to copy a table into a smaller one.
pub fn to_shrink(state: State, table: Sparse) -> Int {
  match table {
    :vehicles => state.vehicles.size() * work_per_vehicle
    :subscribers => state.subscribers.size() * work_per_subscriber
    :held(client, holding) => {
      subscriber = state.subscribers.at(client)
      rows = subscriber.rows_in(holding)
      match holding {
        :areas => rows * work_per_area
        :visits(_) => rows * work_per_vehicle
        :notices => rows * work_per_vehicle + subscriber.outbox.bytes_kept() * copies_of_text
      }
    }
  }
}

// What the state may yet ask of memory.
pub type Needs {
  pub readonly safe_notices: Int,
  lasting: Int,  // bytes to grow every table, or to end every visit and send its notice
  growth: Int,   // bytes just to grow every table
  work_per_notice: Int = work_per_area,
  pub readonly vehicles: Size,
  pub readonly areas: Int = 0,
  most_owned: Int = 0,  // the most areas that one subscriber has
  corners: Int = 0,
  most_forgotten: Int = 0,  // the most visits that one FORGET may end
  most_removed: Int = 0,    // and that one REMOVE may
}

pub fn Needs.new(state: State, limit: Int?, census: Census) -> Needs {
  vehicles = state.vehicles.size()
  growth = vehicles * growth_per_vehicle
  var needs = Needs { safe_notices: safe_notices(limit), lasting: growth, growth, vehicles }
  state.subscribers.rows.each((_, subscriber) => needs.add_subscriber(subscriber))
  needs.most_forgotten = min(needs.most_forgotten, state.most_areas_since(census))
  needs
}

// The least that a new census could bring these down to.
pub fn Needs.at_best(self) -> Needs { Needs { ..self, most_forgotten: 0 } }

fn Needs.add_subscriber(edit self, subscriber: Subscriber) {
  visits = subscriber.visits
  queue = subscriber.outbox.rows() * growth_per_row
  tables = visits * growth_per_row
  farewells = min(visits * line_per_notice, subscriber.quota.backlog)

  if not subscriber.is_away() { @lasting += room_per_sender }
  if subscriber.is_named() { @work_per_notice = work_per_named_area }
  @lasting += queue + max(tables, farewells)
  @growth += queue + tables
  @areas += subscriber.area_count()
  @most_owned = max(@most_owned, subscriber.area_count())
  @corners += subscriber.corners
  @most_forgotten += min(visits, subscriber.area_count())
  @most_removed = max(@most_removed, min(visits, @vehicles))
}

// The most notices that a POS could cause. A path enters and leaves at most once for each edge.
pub fn Needs.most_notices(self) -> Int { 2 * @corners }

// Returns the room for a POS with this many notices.
pub fn Needs.to_announce(self, notices: Int) -> Int { @lasting + notices * @work_per_notice }

// Returns the room for the next POS, and for any run of REMOVEs and FORGETs before it.
pub fn Needs.to_keep_free(self) -> Int {
  most_crossed = min(@most_notices(), @safe_notices)
  @lasting
    + max(max(most_crossed, @most_forgotten) * @work_per_notice, @most_removed * work_per_vehicle)
}

// Returns the room that it takes to accept a new vehicle that's in this many areas.
pub fn Needs.to_add_vehicle(self, areas: Int) -> Int {
  after = Needs { ..self, most_forgotten: @most_forgotten + areas }
  areas * room_per_first_visit + after.to_keep_free() + @to_spare()
}

// Returns the room that it takes to accept an area with this many corners and vehicles.
pub fn Needs.to_add_area(self, corners: Size, vehicles: Int) -> Int {
  after = Needs {
    ..self,
    corners: @corners + corners,
    most_forgotten: @most_forgotten + min(vehicles, 1),
    most_removed: max(@most_removed, vehicles),
  }

  @most_owned * growth_per_area + vehicles * room_per_visit + after.to_keep_free() + @to_spare()
}

// Returns the room that it takes to accept a REDRAW. The work for the vehicles that were inside
// fits in what's kept free for a REMOVE.
pub fn Needs.to_redraw_area(self, effect: Effect) -> Int {
  after = Needs {
    ..self,
    corners: @corners + effect.corners_added,
    most_forgotten: @most_forgotten + min(effect.arrivals, 1),
    most_removed: max(@most_removed, min(effect.visits, @vehicles)),
  }

  effect.arrivals * room_per_visit
    + effect.departures * line_per_notice
    + after.to_keep_free()
    + @to_spare()
}

// Returns the room that it takes to accept a named subscription.
pub fn Needs.to_open(self) -> Int {
  after = Needs { ..self, work_per_notice: work_per_named_area }
  room_per_sender + after.to_keep_free() + @to_spare()
}

// Anything new is refused this far short of cutting someone off. That leaves room for ordinary
// crossings, even if they double every table.
fn Needs.to_spare(self) -> Int { @growth + @safe_notices / 8 * work_per_area }
