// How much memory to keep free. A command that runs out costs its sender the connection, and a
// known vehicle's POS, a REMOVE and a FORGET can't be refused, so there's always room for those.
import ./sizes
import ./state { Census, Sparse, State }
import ./subscriber { RedrawEffect, Subscriber }

// Room is kept for a POS with this many notices, under a limit on memory. README.md promises it.
fn safe_notices(limit: Int?) -> Int {
  most = 25_000
  if limit is some(bytes) { min(12_000 * (bytes >> 20) / 64, most) } else { most }
}

// Returns the room that it takes to copy a table into a smaller one.
pub fn to_shrink(state: State, sparse: Sparse) -> Int {
  match sparse {
    :vehicles => state.vehicles.size() * sizes.work_per_vehicle
    :subscribers => state.subscribers.size() * sizes.work_per_subscriber
    :of_subscriber(client, table) => {
      subscriber = state.subscribers.at(client)
      rows = subscriber.rows_in(table)
      match table {
        :areas => rows * sizes.work_per_area
        :visits(_) => rows * sizes.work_per_vehicle
        :notices =>
          rows * sizes.work_per_vehicle + subscriber.outbox.bytes_kept() * sizes.copies_of_text
      }
    }
  }
}

// What the state may yet ask of memory.
pub type Needs {
  pub readonly safe_notices: Int,
  lasting: Int,  // bytes to grow every table, or to end every visit and send its notice
  growth: Int,   // bytes just to grow every table
  work_per_notice: Int = sizes.work_per_area,
  pub readonly vehicles: Size,
  pub readonly areas: Int = 0,
  most_owned: Int = 0,  // the most areas that one subscriber has
  corners: Int = 0,
  most_forgotten: Int = 0,  // the most visits that one FORGET may end
  most_removed: Int = 0,    // and that one REMOVE may
}

pub fn Needs.new(state: State, limit: Int?, census: Census) -> Needs {
  vehicles = state.vehicles.size()
  growth = vehicles * sizes.growth_per_vehicle
  var needs = Needs { safe_notices: safe_notices(limit), lasting: growth, growth, vehicles }
  state.subscribers.rows.each((_, subscriber) => needs.add_subscriber(subscriber))
  needs.most_forgotten = min(needs.most_forgotten, state.most_areas_since(census))
  needs
}

// The least that a new census could bring these down to.
pub fn Needs.at_best(self) -> Needs { Needs { ..self, most_forgotten: 0 } }

fn Needs.add_subscriber(edit self, subscriber: Subscriber) {
  visits = subscriber.visits
  queue = subscriber.outbox.rows() * sizes.growth_per_row
  tables = visits * sizes.growth_per_row
  farewells = min(visits * sizes.line_per_notice, subscriber.quota.backlog)

  if not subscriber.is_away() { @lasting += sizes.room_per_sender }
  if subscriber.is_named() { @work_per_notice = sizes.work_per_named_area }
  @lasting += queue + max(tables, farewells)
  @growth += queue + tables
  @areas += subscriber.area_count()
  @most_owned = max(@most_owned, subscriber.area_count())
  @corners += subscriber.corners
  @most_forgotten += min(visits, subscriber.area_count())
  @most_removed = max(@most_removed, min(visits, @vehicles))
}

// The most notices that a POS could cause. A path enters and leaves at most once for each edge.
pub fn Needs.most_notices(self) -> Int { 2 * @corners }

// Returns the room for a POS with this many notices.
pub fn Needs.to_announce(self, notices: Int) -> Int { @lasting + notices * @work_per_notice }

// Returns the room for the next POS, and for any run of REMOVEs and FORGETs before it.
pub fn Needs.to_keep_free(self) -> Int {
  most_crossed = min(@most_notices(), @safe_notices)
  @lasting + max(
    max(most_crossed, @most_forgotten) * @work_per_notice,
    @most_removed * sizes.work_per_vehicle,
  )
}

// Returns the room that it takes to accept a new vehicle that's in this many areas.
pub fn Needs.to_add_vehicle(self, areas: Int) -> Int {
  after = Needs { ..self, most_forgotten: @most_forgotten + areas }
  areas * sizes.room_per_first_visit + after.to_keep_free() + @to_spare()
}

// Returns the room that it takes to accept an area with this many corners and vehicles.
pub fn Needs.to_add_area(self, corners: Size, vehicles: Int) -> Int {
  after = Needs {
    ..self,
    corners: @corners + corners,
    most_forgotten: @most_forgotten + min(vehicles, 1),
    most_removed: max(@most_removed, vehicles),
  }

  @most_owned * sizes.growth_per_area
    + vehicles * sizes.room_per_visit
    + after.to_keep_free()
    + @to_spare()
}

// Returns the room that it takes to accept a REDRAW. The work for the vehicles that were inside
// fits in what's kept free for a REMOVE.
pub fn Needs.to_redraw_area(self, effect: RedrawEffect) -> Int {
  after = Needs {
    ..self,
    corners: @corners + effect.corners_added,
    most_forgotten: @most_forgotten + min(effect.arrivals, 1),
    most_removed: max(@most_removed, min(effect.visits, @vehicles)),
  }

  effect.arrivals * sizes.room_per_visit
    + effect.departures * sizes.line_per_notice
    + after.to_keep_free()
    + @to_spare()
}

// Returns the room that it takes to accept a named subscription.
pub fn Needs.to_open(self) -> Int {
  after = Needs { ..self, work_per_notice: sizes.work_per_named_area }
  sizes.room_per_sender + after.to_keep_free() + @to_spare()
}

// Anything new is refused this far short of cutting someone off. That leaves room for ordinary
// crossings, even if they double every table.
fn Needs.to_spare(self) -> Int { @growth + @safe_notices / 8 * sizes.work_per_area }
