// One subscriber's areas, the vehicles that are in each, and the notices that it has yet to be
// sent.
import shared_state { Table, Visitor }
import ./area { Area, Crossing, Direction, alternates, is_in_order, out_of_reach }
import ./grid { Bounds, Segment }
import ./history { changes_side, follows_odd, is_alternating }
import ./outbox { Outbox, lines_of }
import ./place { place_of }
import ./position { Event, Position, Trip }
import ./protocol { Cause, Name, Notice, Refusal }
import ./tables { is_distinct, keys_where }

part proofs/subscriber

type Watch { area: Frozen<Area>, inside: Table<Name, ()> = Table() }

// One subscriber's share of the broker. Tests make it smaller.
pub data Quota {
  corners: Size = 50_000,    // in all of its areas
  visits: Size = 1_000_000,  // vehicles inside, added up over its areas
  backlog: Size = 8 << 20,   // bytes of notices that it has yet to be sent
}

pub type Subscriber {
  quota: Quota,
  watches: Table<Name, Watch> = Table(),
  pub readonly corners: Size = 0,
  visits: Size = 0,
  pub readonly outbox: Outbox = Outbox(),
  cut_off_for: Excess? = none,
}
  // **Entering and leaving alternate,** in all that the subscriber is ever told.
  claim is_alternating(@outbox.history)
  // A vehicle is in an area's `inside` exactly when its last notice for that area was an ENTER.
  claim @cut_off_for is not none or every name: Name {
    every vehicle: Name {
      is_inside(@watches, name, vehicle) == changes_side(@outbox.history, name, vehicle)
    }
  }
  // One that has been cut off has no areas.
  claim @cut_off_for is none or every name: Name { not @watches.has(name) }

spec fn is_inside(watches: Table<Name, Watch>, name: Name, vehicle: Name) -> Bool {
  watches.get(name) is some(watch) and watch.inside.has(vehicle)
}

// Why a subscriber was cut off. It's told BYE and the case's name.
type Excess = slow | full

// Lines to send. If `is_last` is set, the connection ends after them.
pub data Output { text: Text, is_last: Bool = false }

pub fn Subscriber.new(quota: Quota) -> Subscriber { Subscriber { quota } }

pub fn Subscriber.visit_tables(edit self, edit visitor: Visitor) {
  claim @knows_the_same(old self)

  @watches.visit_with_rows(edit visitor, (watch, inner) => watch.inside.visit(edit inner))
  @outbox.visit_tables(edit visitor)
}

pub spec fn Subscriber.area(self, name: Name) -> Area? { (try @watches.get(name)).area }

pub spec fn Subscriber.has_area(self, name: Name) -> Bool { @watches.has(name) }

pub spec fn Subscriber.has_inside(self, name: Name, vehicle: Name) -> Bool {
  is_inside(@watches, name, vehicle)
}

// Whether the subscriber has a vehicle on the right side of each area, given its latest position.
pub spec fn Subscriber.knows(self, vehicle: Name, latest: Position?) -> Bool {
  opaque
  every name: Name {
    is_right_side(@area(name), latest, @has_inside(name, vehicle))
  }
}

spec fn is_right_side(area: Area?, latest: Position?, counts_inside: Bool) -> Bool {
  if area is some(it) and latest is some(position) {
    it.allows(position.point, counts_inside)
  } else {
    not counts_inside
  }
}

pub spec fn Subscriber.knows_all(self, vehicles: Table<Name, Position>) -> Bool {
  every vehicle: Name { @knows(vehicle, vehicles.get(vehicle)) }
}

// Whether the notices are about just this vehicle, and put it on the right side of each area.
pub spec fn Subscriber.would_know(
  self,
  notices: [Notice],
  vehicle: Name,
  latest: Position?,
) -> Bool {
  (every notice in notices { notice.vehicle == vehicle }) and every name: Name {
    is_right_side(
      @area(name),
      latest,
      @has_inside(name, vehicle) != changes_side(notices, name, vehicle),
    )
  }
}

// Whether the notices are all about the subscriber's own areas, and alternate with what it has
// heard.
pub spec fn Subscriber.may_hear(self, notices: [Notice]) -> Bool {
  every index, notice in notices {
    @has_area(notice.area)
      and (notice.direction is :leave)
        == (@has_inside(notice.area, notice.vehicle) != follows_odd(notices, index))
  }
}

pub spec fn Subscriber.keeps_areas(self, earlier: Subscriber) -> Bool {
  @is_cut_off() or every name: Name { identical(@area(name), earlier.area(name)) }
}

// Whether it was told just these notices, or else was cut off for going over its quota.
pub spec fn Subscriber.has_heard(self, earlier: Subscriber, notices: [Notice]) -> Bool {
  if @is_cut_off() {
    earlier.is_cut_off()
      or earlier.outbox.backlog > earlier.quota.backlog
      or earlier.visits + visits_added(notices) > earlier.quota.visits
  } else {
    not earlier.is_cut_off()
      and @keeps_areas(earlier)
      and @outbox.history == earlier.outbox.history + notices
  }
}

spec fn visits_added(notices: [Notice]) -> Int {
  notices.count(notice => notice.direction is :enter)
    - notices.count(notice => notice.direction is :leave)
}

// Adds an area, with a notice for each vehicle that's already in it.
pub fn Subscriber.add_area(
  edit self,
  name: Name,
  take area: Area,
  vehicles: Table<Name, Position>,
) {
  claim fails == ((old self).has_area(name) or old @corners + area.corners() > @quota.corners)
  claim if succeeds { @is_cut_off() or identical(@area(name), area) }
  claim if (old self).knows_all(vehicles) { @knows_all(vehicles) }

  if @watches.has(name) { fail Refusal.exists }
  if @corners + area.corners() > @quota.corners { fail Refusal.full }
  if @is_cut_off() { return }
  @corners += area.corners()
  inside = vehicles_in(area, vehicles)
  @watches.put(name, Watch { area: Frozen.of(area) })
  @announce(notice_for_each(inside, :enter, name, :added, vehicles))
}

fn vehicles_in(area: Area, vehicles: Table<Name, Position>) -> List<Name> {
  claim is_distinct(result)
  claim every vehicle: Name {
    result.has(vehicle)
      == (vehicles.get(vehicle) is some(latest) and area.has(place_of(latest.point)))
  }

  keys_where(vehicles, latest => area.polygon.contains(latest.point))
}

// Returns a notice for each of the named vehicles, at its latest position and in order of name.
fn notice_for_each(
  take names: List<Name>,
  direction: Direction,
  area: Name,
  cause: Cause,
  vehicles: Table<Name, Position>,
) -> List<Notice> {
  proved require is_distinct(names)
  claim every index, notice in result {
    notice.direction == direction
      and notice.area == area
      and names.has(notice.vehicle)
      and not follows_odd(result, index)
  }

  claim every name: Name {
    every vehicle: Name {
      changes_side(result, name, vehicle) == (name == area and names.has(vehicle))
    }
  }

  names.sort()
  notices =
    names.map(vehicle => Notice { direction, area, vehicle, at: vehicles.at(vehicle), cause })
  proof history.one_notice_each(notices)
  notices
}

// Removes an area, with a notice for each vehicle that's still in it. So notices alternate even if
// the name is used again.
pub fn Subscriber.remove_area(edit self, name: Name, vehicles: Table<Name, Position>) {
  claim succeeds == (old self).has_area(name)
  claim not @has_area(name)
  claim if (old self).knows_all(vehicles) { @knows_all(vehicles) }

  watch = @watches.get(name) else fail Refusal.unknown
  farewells = notice_for_each(watch.vehicles(), :leave, name, :removed, vehicles)
  @corners -= watch.area.corners()
  @announce(farewells)
  @watches.remove(name)
}

fn Watch.vehicles(self) -> List<Name> {
  claim is_distinct(result)
  claim every vehicle: Name { result.has(vehicle) == @inside.has(vehicle) }

  keys_where(@inside, _ => true)
}

// Returns the notices that an event calls for.
pub fn Subscriber.news_of(self, vehicle: Name, event: Event) -> List<Notice> {
  proved require @knows(vehicle, event.earlier())
  claim @may_hear(result) and @would_know(result, vehicle, event.later())
  claim if event is :moved(trip) { result == @notices_for(vehicle, trip, :crossed) }

  match event {
    :appeared(first) => @notices_for(vehicle, Trip.standing(first), :appeared)
    :moved(trip) => @notices_for(vehicle, trip, :crossed)
    :forgotten(latest) => @farewells_for(vehicle, latest)
  }
}

// Returns the notices that take a forgotten vehicle out of its areas.
fn Subscriber.farewells_for(self, vehicle: Name, latest: Position) -> List<Notice> {
  claim @may_hear(result) and @would_know(result, vehicle, none)

  areas = @areas_holding(vehicle).sorted()
  notices =
    areas.map(area => Notice { direction: :leave, area, vehicle, at: latest, cause: :forgotten })
  proof history.one_notice_each(notices)
  notices
}

fn Subscriber.areas_holding(self, vehicle: Name) -> List<Name> {
  claim is_distinct(result)
  claim every name: Name { result.has(name) == @has_inside(name, vehicle) }

  keys_where(@watches, watch => watch.inside.has(vehicle))
}

// Returns the notices that a trip calls for, in the order that the vehicle came to them.
fn Subscriber.notices_for(self, vehicle: Name, trip: Trip, cause: Cause) -> List<Notice> {
  proved require @knows(vehicle, trip.from) or @knows(vehicle, none)

  // **Every crossing becomes a notice,** once and in order, whether or not its area was skipped.
  claim every name: Name {
    if @area(name) is some(area)
        and area.crossings(trip.path(), @has_inside(name, vehicle)) returns crossings {
      result.filter(notice => notice.area == name)
        == crossings.map(crossing => notice_of(name, crossing, vehicle, trip, cause))
    }
  }

  claim @may_hear(result)
  claim @would_know(result, vehicle, trip.to)

  found = @crossings(vehicle, trip.path())
  notices = found.map(each => notice_of(each.area, each.crossing, vehicle, trip, cause))
  prove every name: Name {
    notices.filter(notice => notice.area == name)
      == crossings_of(found, name).map(crossing => notice_of(name, crossing, vehicle, trip, cause))
  } by {
    notices_by_area(found, name, vehicle, trip, cause)
  }

  prove every index, notice in notices {
    (notice.direction is :leave)
      == (@has_inside(notice.area, vehicle) != follows_odd(notices, index))
  } by {
    history.place_in_area(notices, index)
    notices_by_area(found, notice.area, vehicle, trip, cause)
    prove alternates(crossings_of(found, notice.area), @has_inside(notice.area, vehicle))
  }

  prove every name: Name {
    changes_side(notices, name, vehicle) == (crossings_of(found, name).size % 2 == 1)
  } by {
    notices_by_area(found, name, vehicle, trip, cause)
  }

  notices
}

fn notice_of(area: Name, crossing: Crossing, vehicle: Name, trip: Trip, cause: Cause) -> Notice {
  Notice { direction: crossing.direction, area, vehicle, at: trip.position_at(crossing.at), cause }
}

data AreaCrossing { area: Name, crossing: Crossing }

fn AreaCrossing.is_before(self, other: AreaCrossing) -> Bool {
  @crossing.is_before(other.crossing)
    or (not other.crossing.is_before(@crossing) and @area < other.area)
}

spec fn crossings_of(found: [AreaCrossing], name: Name) -> [Crossing] {
  found.filter(each => each.area == name).map(each => each.crossing)
}

// Returns the crossings of all the areas, merged in the order of the path.
fn Subscriber.crossings(self, vehicle: Name, path: Segment) -> List<AreaCrossing> {
  proved require every name: Name {
    if @area(name) is some(area) and @has_inside(name, vehicle) {
      area.has_within_margin(place_of(path.from))
    }
  }

  claim every name: Name {
    if @area(name) is some(area)
        and area.crossings(path, @has_inside(name, vehicle)) returns crossings {
      crossings_of(result, name) == crossings
    }
  }

  claim every name: Name {
    if @area(name) is some(area) {
      area.allows(path.to, @has_inside(name, vehicle) == (crossings_of(result, name).size % 2 == 0))
    }
  }

  claim every each in result { @has_area(each.area) }
  claim every name: Name {
    alternates(crossings_of(result, name), @has_inside(name, vehicle))
  }

  claim every i in 1..result.size {
    not result[i].crossing.at.is_before(result[i - 1].crossing.at)
  }

  nearby = @areas_in_reach(path.bounds())
  var found = List<AreaCrossing>()
  for index, name in nearby {
    invariant every other: Name {
      if nearby[..index].has(other) {
        @has_crossings(other, vehicle, path, crossings_of(found, other))
      } else {
        crossings_of(found, other).is_empty()
      }
    }

    invariant every other: Name {
      is_in_order(crossings_of(found, other))
        and alternates(crossings_of(found, other), @has_inside(other, vehicle))
    }

    watch = @watches.at(name)
    crossings = watch.area.crossings(path, watch.inside.has(vehicle))
    prove not nearby[..index].has(name)
    prove @has_crossings(name, vehicle, path, crossings)
    add_crossings(edit found, name, crossings)
    prove identical(crossings_of(found, name), crossings)
  }

  prove every name: Name {
    if @area(name) is some(area) {
      area.allows(path.to, @has_inside(name, vehicle) == (crossings_of(found, name).size % 2 == 0))
    }
  } by {
    if not nearby.has(name) {
      out_of_reach(@watches.at(name).area, path, @has_inside(name, vehicle))
    }
  }

  spec unsorted = found
  merge(edit found)
  prove every name: Name {
    if @area(name) is some(area)
        and area.crossings(path, @has_inside(name, vehicle)) returns crossings {
      crossings_of(found, name) == crossings
    }
  } by {
    if not nearby.has(name) {
      out_of_reach(@watches.at(name).area, path, @has_inside(name, vehicle))
    }

    prove crossings_of(unsorted, name)
      == @watches.at(name).area.crossings(path, @has_inside(name, vehicle))
    prove is_in_order(crossings_of(unsorted, name))
  }

  found
}

fn Subscriber.areas_in_reach(self, bounds: Bounds) -> List<Name> {
  claim every name in result { @has_area(name) }
  claim every name: Name {
    if @area(name) is some(area) and area.is_in_reach(bounds) { result.has(name) }
  }

  claim is_distinct(result)

  keys_where(@watches, watch => watch.area.is_in_reach(bounds))
}

fn add_crossings(edit found: List<AreaCrossing>, area: Name, crossings: [Crossing]) {
  claim every each in found { each.area == area or (old found).has(each) }
  claim every name: Name {
    crossings_of(found, name)
      == crossings_of(old found, name) + if name == area { crossings } else { [] }
  }

  for index, crossing in crossings {
    invariant every name: Name {
      crossings_of(found, name)
        == crossings_of(old found, name) + if name == area { crossings[..index] } else { [] }
    }

    found.push(AreaCrossing { area, crossing })
  }
}

// Each area's crossings are already in order, so sorting only interleaves them.
fn merge(edit found: List<AreaCrossing>) {
  claim is_permutation(found, old found)
  claim found.sorted((a, b) => a.is_before(b))
  claim every name: Name {
    if is_in_order(crossings_of(old found, name)) {
      crossings_of(found, name) == crossings_of(old found, name)
    }
  } by {
    sorting_keeps_area(found, old found, name)
  }

  proof order_is_valid(found)
  found.sort_with((a, b) => a.is_before(b))
}

// Nothing else changes who is inside an area, so that always agrees with what the subscriber hears.
pub fn Subscriber.announce(edit self, notices: [Notice]) {
  proved require @may_hear(notices)
  claim @has_heard(old self, notices)
  claim @is_cut_off() or has_recorded(@watches, old @watches, notices)

  if @is_cut_off() { return }

  // Only earlier notices count, so that no single command is too much for a prompt reader.
  if @outbox.backlog > @quota.backlog { return @cut_off(:slow) }

  proof history.history_goes_on(@outbox.history, notices)
  record_visits(edit @watches, notices)
  @outbox.add(notices)
  @visits += notices.sum(notice => if notice.direction is :enter { 1 } else { -1 })
  if @visits > @quota.visits { @cut_off(:full) }
}

fn record_visits(edit watches: Table<Name, Watch>, notices: [Notice]) {
  proved require every index, notice in notices {
    (notice.direction is :leave)
      == (is_inside(watches, notice.area, notice.vehicle) != follows_odd(notices, index))
  }

  claim has_recorded(watches, old watches, notices)

  for index, notice in notices {
    invariant has_recorded(watches, old watches, notices[..index])

    record_visit(edit watches, notice)
  }
}

fn record_visit(edit watches: Table<Name, Watch>, notice: Notice) {
  claim every name: Name {
    identical(watches.get(name)?.area, (old watches).get(name)?.area)
  }

  claim every name: Name {
    every vehicle: Name {
      is_inside(watches, name, vehicle)
        == if name == notice.area and vehicle == notice.vehicle {
          notice.direction is :enter
        } else {
          is_inside(old watches, name, vehicle)
        }
    }
  }

  edit inside = watches.at_to_edit(notice.area).inside
  match notice.direction {
    :enter => inside.put(notice.vehicle, ())
    :leave => inside.remove(notice.vehicle)
  }
}

// Drops the areas at once. The subscriber still gets its earlier notices, and then the reason.
fn Subscriber.cut_off(edit self, reason: Excess) {
  @watches = Table()
  @corners = 0
  @visits = 0
  @cut_off_for = reason
}

pub fn Subscriber.is_cut_off(self) -> Bool { @cut_off_for is not none }

pub fn Subscriber.has_output(self) -> Bool {
  claim result or @outbox.taken == lines_of(@outbox.history)

  @outbox.backlog > 0 or @is_cut_off()
}

pub fn Subscriber.take_output(edit self) -> Output {
  claim @knows_the_same(old self)
  claim result.is_last == @is_cut_off()
  claim lines_of(@outbox.history).is_prefix_of(old @outbox.taken + result.text)
  claim result.is_last or old @outbox.taken + result.text == lines_of(@outbox.history)

  var text = @outbox.take_all()
  if @cut_off_for is some(reason) { text.add("BYE {reason.name}\n") }
  Output { text, is_last: @is_cut_off() }
}
