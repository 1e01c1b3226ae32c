// The state that all connections share, and its rules. A change runs on a draft, so if it fails or
// panics, the state stays as it was and the other connections carry on.
import shared_state { SharedState, Tx, Visitor }
import tasks
import ./area { Area }
import ./grid { Bounds, Point, Segment }
import ./place { place_of }
import ./position { Event, Position, Trip }
import ./protocol { Credentials, Name, Refusal }
import ./subscriber {
  RedrawEffect, SubscriberTable, Output, Quota, Subscriber, is_redrawn, keeps_up,
}
import ./tables { Shrinking, keys_where, remove_all }

part state_memory

const notices_added = tasks.Notify.new()
const turn_came = tasks.Notify.new()

// Each connection has an id, which is never used again. A named subscription is kept under its
// holder's id, and while it's away, under its last holder's.
pub type ClientId = Int

// Tests make these smaller.
data Limits {
  vehicles: Size = 100_000,
  corners: Size = 500_000,  // in everyone's areas, which bounds the work for one position
  named_subscriptions: Size = 1000,
  quota: Quota = Quota {},
}

pub shared port Shared = SharedState<State>

pub type State {
  limits: Limits = Limits {},
  pub readonly vehicles: Shrinking<Name, Position> = Shrinking(),  // each one's latest position
  // Every client that has had an AREA, an OPEN or a RESUME accepted, until it disconnects, even if
  // it has since removed every area or been cut off. Subscriptions that are away are here too.
  pub readonly subscribers: Shrinking<ClientId, Subscriber> = Shrinking(),
  last_client: ClientId = 0,
  // Only grows, and by at least as much as any one vehicle's count of areas does. See `Census`.
  pub readonly gain_bound: Int = 0,
}
  // **What I've heard is true.** I have each vehicle inside the areas that it's in, and outside
  // those whose margin it's beyond.
  claim every client: ClientId {
    if @subscribers.get(client) is some(it) { it.knows_all(@vehicles.rows) }
  }
  // **One holder.** No two clients have a subscription of the same name.
  claim every one: ClientId {
    every other: ClientId {
      one == other or not share_a_name(@subscribers.get(one), @subscribers.get(other))
    }
  }
  // **A refused command changes nothing,** even before its draft is dropped.
  claim every pub method {
    if fails { identical(self, old self) }
  }
  // **Nobody else can change my areas.** These claim to touch only the client that asks, and the
  // subscription whose key it gives.
  claim every pub method except [add_area, redraw_area, remove_area, disconnect, open, resume] {
    every client: ClientId { @keeps_areas(old self, client) }
  }
  // **What I've been told stays told** until I disconnect, so notices alternate across commands.
  claim every pub method except [disconnect, resume] {
    every client: ClientId { @keeps_history(old self, client) }
  }
  // With the claim on `connect`, this says that no id is given out twice.
  claim every method { @last_client >= old @last_client }

spec fn share_a_name(one: Subscriber?, other: Subscriber?) -> Bool {
  one is some(a) and other is some(b) and a.credentials is some(own) and b.has_name(own.name)
}

spec fn State.keeps_areas(self, earlier: State, client: ClientId) -> Bool {
  was = earlier.subscribers.get(client) else return not @subscribers.has(client)
  now = @subscribers.get(client) else return was.is_away()
  now.keeps_areas(was)
}

spec fn State.keeps_history(self, earlier: State, client: ClientId) -> Bool {
  was = earlier.subscribers.get(client) else return true
  now = @subscribers.get(client) else return was.is_away()
  was.outbox.history.is_prefix_of(now.outbox.history)
}

spec fn State.differs_only_in(self, earlier: State, client: ClientId) -> Bool {
  identical(@vehicles, earlier.vehicles) and every other: ClientId {
    other == client or identical(@subscribers.get(other), earlier.subscribers.get(other))
  }
}

fn State.visit_tables(edit self, edit visitor: Visitor) {
  @vehicles.visit(edit visitor)
  prove every vehicle: Name { @vehicles.get(vehicle) == (old @vehicles).get(vehicle) }
  visit_subscribers(edit @subscribers, edit visitor)
}

fn visit_subscribers(edit subscribers: Shrinking<ClientId, Subscriber>, edit visitor: Visitor) {
  claim every client: ClientId {
    if subscribers.get(client) is some(now) {
      (old subscribers).get(client) is some(was)
        and now.knows_the_same(was)
        and now.credentials == was.credentials
    }
  }

  subscribers.visit_with_rows(edit visitor, Subscriber.visit_tables)
}

pub fn new() -> SharedState<State> { shared_state.new(State {}, State.visit_tables) }

// ## Vehicles

pub fn State.has_vehicle(self, vehicle: Name) -> Bool {
  claim result == @vehicles.has(vehicle)

  @vehicles.has(vehicle)
}

pub fn State.move_vehicle(edit self, edit tx: Tx, vehicle: Name, position: Position) {
  // **Old news.** A position that's no later than the latest is refused, and changes nothing.
  claim if (old @vehicles).get(vehicle) is some(latest) and position.time <= latest.time {
    fails :stale and identical(self, old self)
  }

  // A known vehicle's later position is never refused.
  claim if (old @vehicles).get(vehicle) is some(latest) and position.time > latest.time { succeeds }

  // Nor is a new vehicle's first, under the limit on vehicles.
  claim if not (old @vehicles).has(vehicle) {
    succeeds == ((old @vehicles).size() < @limits.vehicles)
  }

  claim if succeeds { @vehicles.get(vehicle) == position }
  claim every other: Name {
    other == vehicle or @vehicles.get(other) == (old @vehicles).get(other)
  }

  // Every subscriber is told of the trip from the latest position to this one.
  claim if (old @vehicles).get(vehicle) is some(latest) and position.time > latest.time {
    @has_told_all(old self, vehicle, :moved(Trip { from: latest, to: position }))
  }

  claim if succeeds and not (old @vehicles).has(vehicle) {
    @has_told_all(old self, vehicle, :appeared(position))
  }

  event: Event = match @vehicles.get(vehicle) {
    some(latest) if position.time <= latest.time => fail Refusal.stale
    some(latest) => :moved(Trip { from: latest, to: position })
    none if @vehicles.size() >= @limits.vehicles => fail Refusal.full
    none => :appeared(position)
  }

  @publish(edit tx, vehicle, event)
}

// This frees a place for another vehicle, and is the way out for one whose clock ran far ahead.
pub fn State.forget_vehicle(edit self, edit tx: Tx, vehicle: Name) {
  claim succeeds == (old @vehicles).has(vehicle)
  claim not @vehicles.has(vehicle)
  claim if (old @vehicles).get(vehicle) is some(last) {
    @has_told_all(old self, vehicle, :forgotten(last))
  }

  latest = @vehicles.get(vehicle) else fail Refusal.unknown
  @publish(edit tx, vehicle, :forgotten(latest))
}

// Tells every subscriber of the event, and then records it.
fn State.publish(edit self, edit tx: Tx, vehicle: Name, event: Event) {
  proved require @vehicles.get(vehicle) == event.earlier()
  claim @vehicles.get(vehicle) == event.later()
  claim every other: Name {
    other == vehicle or @vehicles.get(other) == (old @vehicles).get(other)
  }

  claim @has_told_all(old self, vehicle, event)

  clients = keys_where(@subscribers.rows, (_, _) => true)
  for index, client in clients {
    invariant every each: ClientId {
      if clients[..index].has(each) {
        was_told(@subscribers.get(each), (old @subscribers).get(each), vehicle, event)
      } else {
        identical(@subscribers.get(each), (old @subscribers).get(each))
      }
    }

    prove not clients[..index].has(client)
    @gain_bound += tell(edit @subscribers, edit tx, client, vehicle, event)
  }

  match event {
    :appeared(position) | :moved(Trip { to: position, .. }) => @vehicles.put(vehicle, position)
    :forgotten(_) => @vehicles.remove(vehicle)
  }

  prove every other: Name {
    @vehicles.get(other)
      == if other == vehicle { event.later() } else { (old @vehicles).get(other) }
  }

  prove every client: ClientId {
    if @subscribers.get(client) is some(it) { it.knows_all(@vehicles.rows) }
  } by {
    was = (old @subscribers).at(client)
    keeps_up(@subscribers.at(client), was, was.news_of(vehicle, event), vehicle, event.later())
  }
}

// Returns how many more of the client's areas the vehicle is now in, or 0 if it's in fewer.
fn tell(
  edit subscribers: Shrinking<ClientId, Subscriber>,
  edit tx: Tx,
  client: ClientId,
  vehicle: Name,
  event: Event,
) -> Int {
  proved require subscribers.get(client) is some(it) and it.knows(vehicle, event.earlier())
  claim was_told(subscribers.get(client), (old subscribers).get(client), vehicle, event)
  claim every other: ClientId {
    other == client or identical(subscribers.get(other), (old subscribers).get(other))
  }

  notices = subscribers.at(client).news_of(vehicle, event)
  if notices.is_empty() { return 0 }
  visits = subscribers.at(client).visits
  subscribers.at_to_edit(client).announce(notices)
  gain = max(subscribers.at(client).visits - visits, 0)
  if subscribers.at(client).is_owed_turn() { tx.wake_all(turn_signal(client)) }
  drop_if_ended(edit subscribers, client)
  tx.wake_all(output_signal(client))
  gain
}

// One that's cut off while it's away has no connection to tell, or to remove it.
fn drop_if_ended(edit subscribers: Shrinking<ClientId, Subscriber>, client: ClientId) {
  subscriber = subscribers.at(client)
  if subscriber.is_cut_off() and subscriber.is_away() { subscribers.remove(client) }
}

spec fn State.has_told_all(self, earlier: State, vehicle: Name, event: Event) -> Bool {
  every client: ClientId {
    was_told(@subscribers.get(client), earlier.subscribers.get(client), vehicle, event)
  }
}

spec fn was_told(later: Subscriber?, earlier: Subscriber?, vehicle: Name, event: Event) -> Bool {
  was = earlier else return later is none
  was.knows(vehicle, event.earlier()) and was.news_of(vehicle, event) returns _ and match later {
    some(now) => now.has_heard(was, was.news_of(vehicle, event))
    none => was.is_away() and was.is_overwhelmed_by(was.news_of(vehicle, event))
  }
}

// ## Clients

pub fn State.connect(edit self) -> ClientId {
  claim old @last_client < result <= @last_client

  @last_client += 1
  @last_client
}

pub fn State.disconnect(edit self, client: ClientId, now: MonotonicTime) {
  claim @differs_only_in(old self, client)

  // A named subscription outlives its connection, and nothing else does.
  claim if (old @subscribers).get(client) is some(was) and was.is_named() {
    @subscribers.get(client) is some(it) and it.has_gone_away(was, now)
  } else {
    not @is_subscriber(client)
  }

  if @subscribers.get(client) is some(subscriber) and subscriber.is_named() {
    @subscribers.at_to_edit(client).go_away(now)
  } else {
    @subscribers.remove(client)
  }
}

pub fn State.is_subscriber(self, client: ClientId) -> Bool { @subscribers.has(client) }

pub fn State.add_area(edit self, client: ClientId, name: Name, take area: Area) {
  claim @differs_only_in(old self, client)
  claim if succeeds {
    @subscribers.get(client) is some(owner)
      and (owner.is_cut_off() or identical(owner.area(name), area))
  }

  claim @keeps_other_areas(old self, client, name)

  if @corners() + area.corners() > @limits.corners { fail Refusal.full }

  var subscriber = @subscribers.get(client) else Subscriber(@limits.quota)
  prove subscriber.knows_all(@vehicles.rows)
  subscriber.add_area(name, area, @vehicles.rows)
  @subscribers.put(client, subscriber)
  @gain_bound += 1
}

pub fn State.redraw_area(
  edit self,
  client: ClientId,
  name: Name,
  take area: Area,
  has_memory: Bool,
) {
  claim @differs_only_in(old self, client)
  claim (fails :unknown) == not ((old @subscribers).get(client) is some(it) and it.has_area(name))
  claim if succeeds {
    @subscribers.get(client) is some(owner)
      and (owner.is_cut_off() or identical(owner.area(name), area))
  }

  claim @keeps_other_areas(old self, client, name)
  claim @keeps_history(old self, client)

  // **No false arrival or departure.** Each notice is true of the new shape and its margin.
  claim if (old @subscribers).get(client) is some(was) and @subscribers.get(client) is some(now) {
    every notice in now.told_since(was) { is_redrawn(notice, name, area, @vehicles.rows) }
  }

  // **A van that's in both shapes gets no notice.**
  claim if (old @subscribers).get(client) is some(was)
      and was.area(name) is some(old_area)
      and @subscribers.get(client) is some(now) {
    every notice in now.told_since(was) {
      @vehicles.get(notice.vehicle) is some(latest)
        and not (old_area.has(place_of(latest.point)) and area.has(place_of(latest.point)))
    }
  }

  var subscriber = copy @subscribers.get(client) else fail Refusal.unknown
  added = subscriber.corners_added(name, area) else fail Refusal.unknown
  if @corners() + added > @limits.corners or not has_memory { fail Refusal.full }
  spec was = subscriber
  prove every vehicle: Name {
    if @vehicles.get(vehicle) is some(latest)
        and was.area(name) is some(old_area)
        and old_area.has(place_of(latest.point)) {
      was.has_inside(name, vehicle)
    }
  }

  subscriber.redraw_area(name, area, @vehicles.rows)
  @subscribers.put(client, subscriber)
  @gain_bound += 1
}

fn State.corners(self) -> Int {
  var corners = 0
  @subscribers.rows.each((_, subscriber) => corners += subscriber.corners)
  corners
}

pub fn State.remove_area(edit self, client: ClientId, name: Name) {
  claim @differs_only_in(old self, client)
  claim succeeds == ((old @subscribers).get(client) is some(owner) and owner.has_area(name))
  claim if @subscribers.get(client) is some(owner) { not owner.has_area(name) }
  claim @keeps_other_areas(old self, client, name)

  var subscriber = copy @subscribers.get(client) else fail Refusal.unknown
  subscriber.remove_area(name, @vehicles.rows)
  @subscribers.put(client, subscriber)
}

spec fn State.keeps_other_areas(self, earlier: State, client: ClientId, name: Name) -> Bool {
  was = earlier.subscribers.get(client) else return true
  @subscribers.get(client) is some(now) and now.keeps_other_areas(was, name)
}

// This is woken when another client's command gives this one notices.
pub fn output_signal(client: ClientId) -> tasks.Notify { notices_added.derive(client) }

pub fn State.has_output(self, client: ClientId) -> Bool {
  claim if @subscribers.get(client) is some(it) { result or it.outbox.taken == it.outbox.text() }

  @subscribers.get(client) is some(subscriber) and subscriber.has_output()
}

pub fn State.take_output(edit self, client: ClientId) -> Output {
  claim @differs_only_in(old self, client)

  // **None missing.** This returns the next part of what the client has been told, and says whether
  // any is left of what was waiting when it began.
  claim if (old @subscribers).get(client) is some(was) {
    @subscribers.get(client) is some(now)
      and now.has_sent(was, result)
      and now.outbox.taken.is_prefix_of(was.outbox.text())
      and result.has_more == (now.outbox.taken.size < was.outbox.due_until())
      and (was.is_cut_off() or not result.is_last)
  }

  claim if (old self).has_output(client) { not result.text.is_empty() }

  @subscribers.at_to_edit(client).take_output()
}

// ## Turns
// link.stet says what these are for.

// This is woken when another client's command leaves this one owed a turn, and when it's next on
// the waitlist.
pub fn turn_signal(client: ClientId) -> tasks.Notify { turn_came.derive(client) }

pub fn State.is_owed_turn(self, client: ClientId) -> Bool {
  @subscribers.get(client) is some(subscriber) and subscriber.is_owed_turn()
}

pub fn State.is_anyone_owed_turn(self) -> Bool {
  @subscribers.rows.any((_, subscriber) => subscriber.is_owed_turn())
}

pub fn State.end_turn(edit self, client: ClientId) {
  claim @differs_only_in(old self, client)

  @subscribers.at_to_edit(client).end_turn()
}

// Whether the client's connection has taken the notice with this number.
pub fn State.was_sent(self, client: ClientId, number: Int) -> Bool {
  @subscribers.get(client) is some(subscriber) and number <= subscriber.outbox.next
}

// ## Named subscriptions

pub fn State.open(edit self, client: ClientId, credentials: Credentials, has_memory: Bool) {
  claim @differs_only_in(old self, client)
  claim if succeeds {
    @subscribers.get(client) is some(it)
      and it.credentials == credentials
      and it.outbox.history.is_empty()
  }

  if @is_subscriber(client) { fail Refusal.busy }
  if @holder_of(credentials.name) is not none { fail Refusal.exists }
  named = @subscribers.rows.count((_, subscriber) => subscriber.is_named())
  if named >= @limits.named_subscriptions or not has_memory { fail Refusal.full }
  @subscribers.put(client, Subscriber.named(@limits.quota, credentials))
}

// Moves a subscription to this client, out of reach of whatever its last holder still does.
pub fn State.resume(
  edit self,
  edit tx: Tx,
  client: ClientId,
  credentials: Credentials,
  number: Int,
) {
  // **No silent gap.** The client carries on from just after that notice, and the last holder is
  // cut off.
  claim if succeeds {
    any holder: ClientId {
      @has_handed_over(old self, holder, client, credentials, number)
    }
  }

  // **Nobody without my key** touches my subscription, and nobody loses one by taking another.
  claim every other: ClientId {
    if (old @subscribers).get(other) is some(was) and was.credentials != credentials {
      identical(@subscribers.get(other), (old @subscribers).get(other))
    }
  }

  // With my key, I can resume from any notice that's no earlier than the last that I acknowledged.
  claim every holder: ClientId {
    if (old @subscribers).get(holder) is some(was) and was.credentials == credentials {
      succeeds
        == (not (old self).is_subscriber(client)
          and was.outbox.acknowledged <= number <= was.outbox.history.size)
    }
  }

  if @is_subscriber(client) { fail Refusal.busy }
  holder = @holder_of(credentials.name) else fail Refusal.unknown
  var subscriber = copy @subscribers.at(holder)
  if not subscriber.has_key(credentials.key) { fail Refusal.unknown }

  was_away = subscriber.is_away()
  subscriber.resume_after(number)
  @subscribers.put(client, subscriber)
  if was_away {
    @subscribers.remove(holder)
  } else {
    @subscribers.put(holder, Subscriber.replaced(@limits.quota))
    tx.wake_all(output_signal(holder))
  }
}

spec fn State.has_handed_over(
  self,
  earlier: State,
  holder: ClientId,
  client: ClientId,
  credentials: Credentials,
  number: Int,
) -> Bool {
  earlier.subscribers.get(holder) is some(was)
    and was.credentials == credentials
    and @subscribers.get(client) is some(now)
    and now.has_resumed(was, number)
    and match @subscribers.get(holder) {
      some(left) => left.is_cut_off() and left.outbox.history.is_empty()
      none => was.is_away()
    }
}

fn State.holder_of(self, name: Name) -> ClientId? {
  claim every client: ClientId { @holds(client, name) == (result == client) }

  keys_where(@subscribers.rows, (_, subscriber) => subscriber.has_name(name)).first()
}

spec fn State.holds(self, client: ClientId, name: Name) -> Bool {
  @subscribers.get(client) is some(it) and it.has_name(name)
}

pub fn State.acknowledge(edit self, client: ClientId, number: Int) {
  claim @differs_only_in(old self, client)

  // **An ACK skips nothing.** The client's next notice is the same as it would have been.
  claim if succeeds {
    (old @subscribers).get(client) is some(was)
      and @subscribers.get(client) is some(now)
      and now.outbox.acknowledged == number
      and now.outbox.taken == was.outbox.taken
      and not now.is_cut_off()
  }

  var subscriber = copy @subscribers.get(client) else fail Refusal.unknown
  subscriber.acknowledge(number)
  @subscribers.put(client, subscriber)
}

pub fn State.close(edit self, client: ClientId) {
  claim @differs_only_in(old self, client)
  claim succeeds == ((old @subscribers).get(client) is some(it) and it.is_named())
  claim if succeeds { @subscribers.get(client) is some(it) and it.is_cut_off() }

  var subscriber = copy @subscribers.get(client) else fail Refusal.unknown
  subscriber.close()
  @subscribers.put(client, subscriber)
}

// Ends the subscriptions that have had no holder since this time.
pub fn State.expire(edit self, cutoff: MonotonicTime) {
  claim every client: ClientId {
    if (old @subscribers).get(client) is some(was)
        and was.away_since is some(since)
        and since <= cutoff {
      not @subscribers.has(client)
    } else {
      identical(@subscribers.get(client), (old @subscribers).get(client))
    }
  }

  remove_all(
    edit @subscribers,
    keys_where(@subscribers.rows, (_, subscriber) => subscriber.went_away_by(cutoff)),
  )
}

// Returns when the longest absence began, or `now` if no subscription is away.
pub fn State.earliest_departure(self, now: MonotonicTime) -> MonotonicTime {
  var earliest = now
  @subscribers.rows.each(
    (_, subscriber) => earliest = min(earliest, subscriber.away_since else now)
  )
  earliest
}
