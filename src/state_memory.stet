// The state's side of memory: the counts and the changes that memory.stet asks for.
part of state

// ## Counting

// The most areas that one vehicle was in, and the state's `gain_bound` at that time.
pub data Census { most_areas: Int = 0, gain_bound: Int = 0 }

// This goes through every visit, so it takes a while.
pub fn State.take_census(self) -> Census {
  var areas = Map<Name, Int>()
  @subscribers.rows.each((_, subscriber) => subscriber.count_visits(edit areas))
  Census { most_areas: areas.values().max() else 0, gain_bound: @gain_bound }
}

// No vehicle is in more areas than this, however long ago the census was taken.
pub fn State.most_areas_since(self, census: Census) -> Int {
  census.most_areas + (@gain_bound - census.gain_bound)
}

// These two give the most visits that a new vehicle or a new area could begin.
pub fn State.areas_around(self, point: Point) -> Int {
  var count = 0
  @subscribers.rows.each((_, subscriber) => count += subscriber.areas_around(point))
  count
}

pub fn State.vehicles_within(self, bounds: Bounds) -> Int {
  @vehicles.rows.count((_, latest) => bounds.has(latest.point))
}

// Returns none if the client has no such area.
pub fn State.effect_of_redraw(self, client: ClientId, name: Name, area: Area) -> RedrawEffect? {
  (try @subscribers.get(client)).effect_of_redraw(name, area, @vehicles.rows)
}

pub fn State.is_anyone_away(self) -> Bool {
  @subscribers.rows.any((_, subscriber) => subscriber.is_away())
}

// How many notices a position would give one subscriber.
pub data Share { client: ClientId, notices: Int }

// Returns the shares of the subscribers that are away, or of those that aren't, if a known vehicle
// moved to this point. The largest is last, and none is empty.
pub fn State.shares(self, vehicle: Name, to: Point, is_away: Bool) -> List<Share> {
  path = Segment { from: @vehicles.at(vehicle).point, to }
  keys_where(@subscribers.rows, (_, subscriber) => subscriber.is_away() == is_away)
    .map(client => Share { client, notices: @subscribers.at(client).count_notices(vehicle, path) })
    .filter(share => share.notices > 0)
    .sorted_by(share => share.notices)
}

// ## Giving room back

// Frees some of the notices that a client has acknowledged, and returns whether any are left.
pub fn State.free_some(edit self, client: ClientId) -> Bool {
  claim @differs_only_in(old self, client)

  @subscribers.at_to_edit(client).free_some()
}

// A table that has too much capacity for the rows that are left.
pub type Sparse = vehicles | subscribers | of_subscriber(ClientId, SubscriberTable)

pub fn State.sparse_tables(self) -> List<Sparse> {
  var found = List<Sparse>()
  if @vehicles.is_sparse() { found.push(:vehicles) }
  if @subscribers.is_sparse() { found.push(:subscribers) }
  @subscribers.rows.each((client, subscriber) => {
    for table in subscriber.sparse_tables() { found.push(:of_subscriber(client, table)) }
  })

  found
}

// The same, for just one subscriber's.
pub fn State.sparse_tables_of(self, client: ClientId) -> List<Sparse> {
  subscriber = @subscribers.get(client) else return []
  subscriber.sparse_tables().map(table => :of_subscriber(client, table))
}

pub fn State.shrink(edit self, sparse: Sparse) {
  // **Shrinking loses nothing.** With the claims on State, no area, visit or notice changes.
  claim every vehicle: Name { @vehicles.get(vehicle) == (old @vehicles).get(vehicle) }
  claim every client: ClientId {
    match (old @subscribers).get(client) {
      some(was) => @subscribers.get(client) is some(now) and now.is_cut_off() == was.is_cut_off()
      none => not @is_subscriber(client)
    }
  }

  match sparse {
    :vehicles => @vehicles.shrink()
    :subscribers => @subscribers.shrink()
    :of_subscriber(client, table) => @subscribers.at_to_edit(client).shrink(table)
  }
}

// ## Cutting off

// Ends these clients' subscriptions, but none that has a holder.
pub fn State.end_away(edit self, clients: [ClientId]) {
  claim identical(@vehicles, old @vehicles)
  claim every client: ClientId {
    if clients.has(client) and (old @subscribers).get(client) is some(was) and was.is_away() {
      not @subscribers.has(client)
    } else {
      identical(@subscribers.get(client), (old @subscribers).get(client))
    }
  }

  remove_all(
    edit @subscribers,
    clients.filter(client => @subscribers.get(client) is some(it) and it.is_away()),
  )
}

// Evicts the subscriber that uses the most memory. It returns false if none uses any.
pub fn State.evict_largest(edit self, edit tx: Tx) -> Bool {
  // **Only the largest pays.** No vehicle or other subscriber is touched.
  claim if result {
    any client: ClientId { @has_evicted(old self, client) }
  }

  claim if not result { identical(self, old self) and @each_uses_at_most(0) }

  users = keys_where(@subscribers.rows, (_, subscriber) => subscriber.memory_used() > 0)
  largest = users.max_by(client => @subscribers.at(client).memory_used()) else return false
  @subscribers.at_to_edit(largest).evict()
  drop_if_ended(edit @subscribers, largest)
  tx.wake_all(output_signal(largest))
  prove @has_evicted(old self, largest)
  true
}

spec fn State.has_evicted(self, earlier: State, client: ClientId) -> Bool {
  @differs_only_in(earlier, client)
    and earlier.subscribers.get(client) is some(was)
    and was.memory_used() > 0
    and earlier.each_uses_at_most(was.memory_used())
    and match @subscribers.get(client) {
      some(now) => now.is_cut_off() and now.memory_used() == 0
      none => was.is_away()
    }
}

spec fn State.each_uses_at_most(self, bytes: Int) -> Bool {
  every client: ClientId {
    if @subscribers.get(client) is some(it) { it.memory_used() <= bytes }
  }
}
