// One subscriber's areas, the vehicles that are in each, and the notices that it has yet to be
// sent.
import shared_state { KeyQueue, Queue, Table, Visitor }
import ./area { Area, Crossing }
import ./position { Position, Trip }
import ./protocol { Cause, Name, Notice, Refusal }

// A vehicle is in `inside` exactly when its last notice for this area was an ENTER.
type Watch { area: Frozen<Area>, inside: KeyQueue<Name> = KeyQueue() }

// One subscriber's share of the broker. Tests make it smaller.
pub data Quota {
  corners: Size = 50_000,    // in all of its areas
  visits: Size = 1_000_000,  // vehicles inside, added up over its areas
  backlog: Size = 8 << 20,   // bytes of notices that it has yet to be sent
}

pub type Subscriber {
  quota: Quota,
  watches: Table<Name, Watch> = Table(),
  pub readonly corners: Size = 0,
  visits: Size = 0,
  outbox: Queue<Text> = Queue(),
  backlog: Size = 0,
  is_cut_off: Bool = false,
}

// Lines to send. If `is_last` is set, the connection ends after them.
pub data Output { text: Text, is_last: Bool = false }

pub fn Subscriber.new(quota: Quota) -> Subscriber { Subscriber { quota } }

pub fn Subscriber.visit_tables(edit self, edit visitor: Visitor) {
  @watches.visit_with_rows(edit visitor, (watch, inner) => watch.inside.visit(edit inner))
  @outbox.visit(edit visitor)
}

pub spec fn Subscriber.area(self, name: Name) -> Area? { (try @watches.get(name)).area }

pub spec fn Subscriber.has_area(self, name: Name) -> Bool { @watches.has(name) }

pub spec fn Subscriber.keeps_areas(self, earlier: Subscriber) -> Bool {
  @is_cut_off or every name: Name { identical(@area(name), earlier.area(name)) }
}

// Adds an area, with a notice for each vehicle that's already in it.
pub fn Subscriber.add_area(
  edit self,
  name: Name,
  take area: Area,
  vehicles: Table<Name, Position>,
) {
  claim fails == ((old self).has_area(name) or old @corners + area.corners() > @quota.corners)
  claim if succeeds { @is_cut_off or identical(@area(name), area) }

  if @watches.has(name) { fail Refusal.exists }
  if @corners + area.corners() > @quota.corners { fail Refusal.full }
  @corners += area.corners()
  inside = vehicles.keys_where((_, latest) => area.polygon.contains(latest.point)).sorted()
  @watches.put(name, Watch { area: Frozen.of(area) })
  @announce(inside.map(vehicle => {
    Notice { direction: :enter, area: name, vehicle, at: vehicles.at(vehicle), cause: :added }
  }))
}

// Removes an area, with a notice for each vehicle that's still in it. So notices alternate even if
// the name is used again.
pub fn Subscriber.remove_area(edit self, name: Name, vehicles: Table<Name, Position>) {
  claim succeeds == (old self).has_area(name)
  claim not @has_area(name)

  watch = @watches.get(name) else fail Refusal.unknown
  inside = watch.inside.keys().sorted()
  @corners -= watch.area.corners()
  @announce(inside.map(vehicle => {
    Notice { direction: :leave, area: name, vehicle, at: vehicles.at(vehicle), cause: :removed }
  }))

  @watches.remove(name)
}

// Returns the notices that take a forgotten vehicle out of its areas.
pub fn Subscriber.farewells_for(self, vehicle: Name, latest: Position) -> List<Notice> {
  areas = @watches.keys_where((_, watch) => watch.inside.has(vehicle)).sorted()
  areas.map(area => Notice { direction: :leave, area, vehicle, at: latest, cause: :forgotten })
}

// Returns the notices that a trip calls for, in the order that the vehicle came to them.
pub fn Subscriber.notices_for(self, vehicle: Name, trip: Trip, cause: Cause) -> List<Notice> {
  path = trip.path()
  bounds = path.bounds()
  var found = List<(Name, Crossing)>()
  @watches.each((name, watch) => {
    // A vehicle that counts as inside starts within the margin, so its leaving isn't skipped here.
    if watch.area.is_in_reach(bounds) {
      for crossing in watch.area.crossings(path, watch.inside.has(vehicle)) {
        found.push((name, crossing))
      }
    }
  })

  found.sort_with((a, b) => a.1.is_before(b.1) or (not b.1.is_before(a.1) and a.0 < b.0))
  found.map(((area, crossing)) => {
    Notice {
      direction: crossing.direction,
      area,
      vehicle,
      at: trip.position_at(crossing.at),
      cause,
    }
  })
}

// Nothing else changes who is inside an area, so that always agrees with what the subscriber hears.
pub fn Subscriber.announce(edit self, notices: [Notice]) {
  claim @keeps_areas(old self)

  if @is_cut_off { return }

  // Only earlier notices count, so that no single command is too much for a prompt reader.
  if @backlog > @quota.backlog { return @cut_off("slow") }

  var lines = ""
  for notice in notices {
    edit inside = @watches.at_to_edit(notice.area).inside
    if inside.has(notice.vehicle) != (notice.direction is :leave) {
      panic("entering and leaving have to alternate")
    }

    match notice.direction {
      :enter => inside.push_back(notice.vehicle)
      :leave => inside.remove(notice.vehicle)
    }

    @visits += if notice.direction is :enter { 1 } else { -1 }
    lines.add(notice.line())
  }

  if not lines.is_empty() { @add_output(lines) }
  if @visits > @quota.visits { @cut_off("full") }
}

// Drops the areas at once. The subscriber still gets its earlier notices, and then the reason.
fn Subscriber.cut_off(edit self, reason: Str) {
  @watches = Table()
  @corners = 0
  @visits = 0
  @is_cut_off = true
  @add_output("BYE {reason}\n")
}

fn Subscriber.add_output(edit self, take lines: Text) {
  @backlog += lines.size
  @outbox.push_back(lines)
}

pub fn Subscriber.has_output(self) -> Bool { not @outbox.is_empty() }

pub fn Subscriber.take_output(edit self) -> Output {
  var text = ""
  while @outbox.pop_front() is some(lines) { text.add(lines) }
  @backlog = 0
  Output { text, is_last: @is_cut_off }
}
