// One subscriber, and the rules that keep its notices true of its areas and the vehicles in them.
import sha256
import shared_state { Table, Visitor }
import ./area { Area, Crossing, Direction, alternates, is_in_order, out_of_reach }
import ./grid { Bounds, Point, Segment }
import ./history { changes_side, follows_odd, is_alternating }
import ./outbox { Outbox }
import ./place { place_of }
import ./position { Event, Position, Trip }
import ./protocol { Cause, Credentials, Name, Notice, Refusal }
import ./sizes
import ./tables { Shrinking, is_distinct, keys_where }

part subscriber_memory, subscriber_news, subscriber_terms, subscriber_watches, proofs/subscriber

// A subscriber is owed a turn after this much text. It's well under what a socket takes at once, so
// a prompt reader's turn sends it all.
const bytes_per_turn = 16 << 10

// One subscriber's share of the broker. Tests make it smaller.
pub data Quota {
  corners: Size = 50_000,    // in all of its areas
  visits: Size = 1_000_000,  // vehicles inside, added up over its areas
  backlog: Size = 8 << 20,   // bytes of notices that it has yet to be sent, or to acknowledge
}

pub type Subscriber {
  pub readonly quota: Quota,
  watches: Watches = Watches {},
  pub readonly corners: Size = 0,
  pub readonly visits: Size = 0,
  pub readonly outbox: Outbox = Outbox(),
  unserved: Int = 0,  // bytes of notices since its connection last ended a turn
  cut_off_for: Ending? = none,
  pub readonly credentials: Credentials? = none,   // if it's a named subscription that hasn't ended
  pub readonly away_since: MonotonicTime? = none,  // if no connection holds that
}
  // **Entering and leaving alternate,** in all that the subscriber is ever told.
  claim is_alternating(@outbox.history)
  // A vehicle is in an area's `inside` exactly when its last notice for that area was an ENTER.
  claim @cut_off_for is not none or every name: Name {
    every vehicle: Name {
      is_inside(@watches, name, vehicle) == changes_side(@outbox.history, name, vehicle)
    }
  }
  // One that has been cut off has no areas.
  claim @cut_off_for is none or every name: Name { not @watches.has(name) }
  // A named subscription's notices are numbered. It keeps its name and key until it's cut off.
  claim @credentials is none or (@outbox.is_numbered and @cut_off_for is none)
  claim every method {
    @credentials == if @cut_off_for is none { old @credentials } else { none }
  }
  claim every method except [go_away, resume_after] { @away_since == old @away_since }
  // Only one that's evicted loses any notices, and it's told BYE full.
  claim @outbox.lost.is_empty() or @cut_off_for is some(:full)
  claim every method except [evict] { @outbox.lost == old @outbox.lost }
  // No notice is taken back. Only one method takes them out, and only one goes back for them.
  claim every method { (old @outbox.history).is_prefix_of(@outbox.history) }
  claim every method except [take_output, resume_after] { @outbox.taken == old @outbox.taken }

// Why a subscriber was cut off. It's told BYE and the case's name.
type Ending = slow | full | closed | replaced

// Lines to send. If `is_last` is set, the connection ends after them. If `has_more` is, no reply
// may come before the next ones.
pub data Output { text: Text, is_last: Bool = false, has_more: Bool = false }

pub fn Subscriber.new(quota: Quota) -> Subscriber { Subscriber { quota } }

pub fn Subscriber.named(quota: Quota, credentials: Credentials) -> Subscriber {
  Subscriber { quota, credentials, outbox: Outbox(is_numbered: true) }
}

// What a holder is left with when another connection takes over.
pub fn Subscriber.replaced(quota: Quota) -> Subscriber {
  Subscriber { quota, cut_off_for: :replaced }
}

pub fn Subscriber.visit_tables(edit self, edit visitor: Visitor) {
  claim @knows_the_same(old self)

  @watches.visit_tables(edit visitor)
  @outbox.visit_tables(edit visitor)
}

// Adds an area, with a notice for each vehicle that's already in it.
pub fn Subscriber.add_area(
  edit self,
  name: Name,
  take area: Area,
  vehicles: Table<Name, Position>,
) {
  claim fails == ((old self).has_area(name) or old @corners + area.corners() > @quota.corners)
  claim if succeeds { @is_cut_off() or identical(@area(name), area) }
  claim @keeps_other_areas(old self, name)
  claim if (old self).knows_all(vehicles) { @knows_all(vehicles) }
  claim if @is_cut_off() and not (old self).is_cut_off() {
    succeeds and (old self).is_overwhelmed_by(news_of_new_area(name, area, vehicles))
  }

  // **No false arrival.** It tells only of vehicles that are in the area, and not just near it.
  claim every notice in @told_since(old self) {
    notice.direction is :enter
      and notice.area == name
      and vehicles.get(notice.vehicle) is some(latest)
      and area.has(place_of(latest.point))
  }

  if @watches.has(name) { fail Refusal.exists }
  if @corners + area.corners() > @quota.corners { fail Refusal.full }
  if @is_cut_off() { return }
  @corners += area.corners()
  notices = news_of_new_area(name, area, vehicles)
  @watches.by_name.put(name, Watch { area: Frozen.of(area) })
  @announce(notices)
}

fn news_of_new_area(name: Name, area: Area, vehicles: Table<Name, Position>) -> List<Notice> {
  claim result.size == vehicles_in(area, vehicles).size

  notice_for_each(vehicles_in(area, vehicles), _ => :enter, name, :added, vehicles)
}

fn vehicles_in(area: Area, vehicles: Table<Name, Position>) -> List<Name> {
  claim is_distinct(result)
  claim every vehicle: Name {
    result.has(vehicle)
      == (vehicles.get(vehicle) is some(latest) and area.has(place_of(latest.point)))
  }

  keys_where(vehicles, (_, latest) => area.polygon.contains(latest.point))
}

// Returns a notice for each of the named vehicles, at its latest position and in order of name.
fn notice_for_each(
  take names: List<Name>,
  direction_of: fn(Name) -> Direction,
  area: Name,
  cause: Cause,
  vehicles: Table<Name, Position>,
) -> List<Notice> {
  proved require is_distinct(names)
  claim result.size == names.size
  claim every index, notice in result {
    notice.direction == direction_of(notice.vehicle)
      and notice.area == area
      and notice.cause == cause
      and vehicles.get(notice.vehicle) == notice.at
      and names.has(notice.vehicle)
      and not follows_odd(result, index)
  }

  claim every name: Name {
    every vehicle: Name {
      changes_side(result, name, vehicle) == (name == area and names.has(vehicle))
    }
  }

  names.sort()
  notices = names.map(vehicle => {
    Notice { direction: direction_of(vehicle), area, vehicle, at: vehicles.at(vehicle), cause }
  })

  proof history.one_notice_each(notices)
  notices
}

// Returns how many more corners it would have if this area had that shape, or none if it has no
// such area.
pub fn Subscriber.corners_added(self, name: Name, area: Area) -> Int? {
  area.corners() - (try @watches.get(name)).area.corners()
}

// Gives an area a new shape and margin, with a notice for each vehicle that changes sides.
pub fn Subscriber.redraw_area(
  edit self,
  name: Name,
  take area: Area,
  vehicles: Table<Name, Position>,
) {
  claim if not (old self).has_area(name) { fails :unknown }
  claim if (old self).area(name) is some(was) {
    if old @corners - was.corners() + area.corners() > @quota.corners {
      fails :full
    } else {
      succeeds
    }
  }

  claim if succeeds { @is_cut_off() or identical(@area(name), area) }
  claim @keeps_other_areas(old self, name)
  claim if (old self).knows_all(vehicles) { @knows_all(vehicles) }
  claim if succeeds and @is_cut_off() {
    (old @watches).get(name) is some(watch)
      and (old self).is_overwhelmed_by(watch.news_of_redraw(name, area, vehicles))
  }

  claim every notice in @told_since(old self) {
    is_redrawn(notice, name, area, vehicles)
      and (notice.direction is :leave) == (old self).has_inside(name, notice.vehicle)
  }

  added = @corners_added(name, area) else fail Refusal.unknown
  if @corners + added > @quota.corners { fail Refusal.full }
  notices = @watches.at(name).news_of_redraw(name, area, vehicles)
  @corners += added
  @watches.by_name.at_to_edit(name).area = Frozen.of(area)
  @announce(notices)
}

fn Watch.news_of_redraw(
  self,
  name: Name,
  area: Area,
  vehicles: Table<Name, Position>,
) -> List<Notice> {
  claim every index, notice in result {
    is_redrawn(notice, name, area, vehicles)
      and (notice.direction is :leave) == @inside.has(notice.vehicle)
      and not follows_odd(result, index)
  }

  claim every other: Name {
    every vehicle: Name {
      changes_side(result, other, vehicle)
        == (other == name
          and vehicles.get(vehicle) is some(latest)
          and @is_moved_by(area, vehicle, latest.point))
    }
  }

  notice_for_each(
    keys_where(vehicles, (vehicle, latest) => @is_moved_by(area, vehicle, latest.point)),
    vehicle => if @inside.has(vehicle) { :leave } else { :enter },
    name,
    :redrawn,
    vehicles,
  )
}

// Whether a new shape puts a vehicle at this point on the other side.
fn Watch.is_moved_by(self, area: Area, vehicle: Name, point: Point) -> Bool {
  was_inside = @inside.has(vehicle)
  area.counts_inside(point, was_inside) != was_inside
}

// Removes an area, with a notice for each vehicle that's still in it. So notices alternate even if
// the name is used again.
pub fn Subscriber.remove_area(edit self, name: Name, vehicles: Table<Name, Position>) {
  claim succeeds == (old self).has_area(name)
  claim not @has_area(name)
  claim if @is_cut_off() and not (old self).is_cut_off() {
    succeeds
      and (old @watches).get(name) is some(watch)
      and watch.news_of_removal(name, vehicles) returns _
      and (old self).is_overwhelmed_by(watch.news_of_removal(name, vehicles))
  }

  claim @keeps_other_areas(old self, name)
  claim if (old self).knows_all(vehicles) { @knows_all(vehicles) }
  claim every notice in @told_since(old self) { notice.direction is :leave and notice.area == name }

  watch = @watches.get(name) else fail Refusal.unknown
  notices = watch.news_of_removal(name, vehicles)
  @corners -= watch.area.corners()
  @announce(notices)
  @watches.by_name.remove(name)
  prove every other: Name {
    every vehicle: Name {
      @has_inside(other, vehicle)
        == (not @is_cut_off() and other != name and (old self).has_inside(other, vehicle))
    }
  }
}

fn Watch.news_of_removal(self, name: Name, vehicles: Table<Name, Position>) -> List<Notice> {
  claim every notice in result { notice.direction is :leave }

  notice_for_each(@vehicles(), _ => :leave, name, :removed, vehicles)
}

fn Watch.vehicles(self) -> List<Name> {
  claim is_distinct(result)
  claim every vehicle: Name { result.has(vehicle) == @inside.has(vehicle) }

  keys_where(@inside.rows, (_, _) => true)
}

// Nothing else changes who is inside an area, so that always agrees with what the subscriber hears.
pub fn Subscriber.announce(edit self, notices: [Notice]) {
  proved require @may_hear(notices)
  claim @has_heard(old self, notices)
  claim @outbox.history == old @outbox.history or @outbox.history == old @outbox.history + notices
  claim @is_cut_off() or has_recorded(@watches, old @watches, notices)

  if @is_cut_off() or notices.is_empty() { return }

  // Only earlier notices count, so that no single command is too much for a prompt reader.
  if @outbox.behind() > @quota.backlog { return @cut_off(:slow) }

  proof history.history_goes_on(@outbox.history, notices)
  @watches.record_visits(notices)
  backlog = @outbox.backlog
  @outbox.add(notices)
  @unserved += @outbox.backlog - backlog
  @visits += notices.sum(notice => if notice.direction is :enter { 1 } else { -1 })
  if @visits > @quota.visits { @cut_off(:full) }
}

// Drops the areas and any name at once. The subscriber still gets what's waiting, and then the
// reason.
fn Subscriber.cut_off(edit self, reason: Ending) {
  proved require reason is :full or not @is_cut_off()

  @watches = Watches {}
  @corners = 0
  @visits = 0
  @cut_off_for = reason
  @credentials = none
}

pub fn Subscriber.is_cut_off(self) -> Bool { @cut_off_for is not none }

pub fn Subscriber.has_output(self) -> Bool {
  claim result or @outbox.taken == @outbox.text()

  @outbox.backlog > 0 or @is_cut_off()
}

pub fn Subscriber.take_output(edit self) -> Output {
  claim @knows_the_same(old self)
  claim @is_cut_off() == (old self).is_cut_off()
  claim @outbox.history == old @outbox.history
  claim result.is_last == (@is_cut_off() and @outbox.backlog == 0)
  claim @has_sent(old self, result)
  claim result.has_more == (@outbox.taken.size < (old @outbox).due_until())
  claim if (old self).has_output() { not result.text.is_empty() }

  text = @outbox.take_piece()
  if @cut_off_for is some(reason) and @outbox.backlog == 0 {
    return Output { text: "{text}BYE {reason.name}\n", is_last: true }
  }

  Output { text, has_more: @outbox.due > 0 }
}

pub fn Subscriber.is_owed_turn(self) -> Bool { @unserved >= bytes_per_turn and not @is_away() }

pub fn Subscriber.end_turn(edit self) {
  claim identical(self, Subscriber { ..old self, unserved: 0 })
  claim @knows_the_same(old self)

  @unserved = 0
}

// ## Named subscriptions

pub fn Subscriber.is_named(self) -> Bool { @credentials is not none }

pub fn Subscriber.has_name(self, name: Name) -> Bool {
  @credentials is some(own) and own.name == name
}

// The time that this takes doesn't tell how much of a guess was right.
pub fn Subscriber.has_key(self, key: Name) -> Bool {
  @credentials is some(own) and sha256.constant_time_eq(own.key, key)
}

pub fn Subscriber.is_away(self) -> Bool { @away_since is not none }

pub fn Subscriber.went_away_by(self, time: MonotonicTime) -> Bool {
  @away_since is some(since) and since <= time
}

pub fn Subscriber.go_away(edit self, now: MonotonicTime) {
  claim @has_gone_away(old self, now)
  claim @knows_the_same(old self)

  @away_since = now
}

pub fn Subscriber.resume_after(edit self, number: Int) {
  proved require @is_named()
  claim succeeds == (old @outbox.acknowledged <= number <= @outbox.history.size)
  claim if succeeds { @has_resumed(old self, number) }
  claim @knows_the_same(old self)

  @outbox.resume_after(number)
  @away_since = none
}

pub fn Subscriber.acknowledge(edit self, number: Int) {
  claim succeeds == (@is_named() and old @outbox.acknowledged <= number <= @outbox.history.size)
  claim if succeeds { @outbox.acknowledged == number }
  claim identical(self, Subscriber { ..old self, outbox: @outbox })
  claim @knows_the_same(old self)

  if not @is_named() { fail Refusal.unknown }
  @outbox.acknowledge(number)
}

pub fn Subscriber.close(edit self) {
  claim succeeds == (old self).is_named()
  claim if succeeds { @is_cut_off() }
  claim identical(@outbox, old @outbox)

  if not @is_named() { fail Refusal.unknown }
  @cut_off(:closed)
}
