// A subscriber's side of memory: what it uses or would come to use, and how that's given back.
part of subscriber

// ## Counting

pub fn Subscriber.area_count(self) -> Size { @watches.by_name.size() }

// Roughly the bytes that its areas, the vehicles in them and the notices kept for it take.
pub fn Subscriber.memory_used(self) -> i128 {
  @area_count() * sizes.bytes_per_area
    + @corners * sizes.bytes_per_corner
    + (@visits + @outbox.rows()) * sizes.bytes_per_row
    + @outbox.bytes_kept()
}

// Counts the areas whose bounding box has the point.
pub fn Subscriber.areas_around(self, point: Point) -> Int {
  @watches.by_name.rows.count((_, watch) => watch.area.polygon.bounds.has(point))
}

// Adds to each vehicle's count of the areas that it's in.
pub fn Subscriber.count_visits(self, edit areas: Map<Name, Int>) {
  @watches.by_name.rows.each(
    (_, watch) => watch.inside.rows.each((vehicle, _) => areas.increment(vehicle))
  )
}

// Counts the notices that a path calls for, without the memory that it takes to make them.
pub fn Subscriber.count_notices(self, vehicle: Name, path: Segment) -> Int {
  @areas_in_reach(path.bounds()).sum(name => {
    watch = @watches.at(name)
    watch.area.crossings(path, watch.inside.has(vehicle)).size
  })
}

// What a REDRAW would do to a subscriber. `visits` is how many it would then have in all.
pub data RedrawEffect { corners_added: Int, arrivals: Int, departures: Int, visits: Int }

// Works that out without the memory that it takes to make the notices.
pub fn Subscriber.effect_of_redraw(
  self,
  name: Name,
  area: Area,
  vehicles: Table<Name, Position>,
) -> RedrawEffect? {
  corners_added = try @corners_added(name, area)
  watch = @watches.at(name)
  var arrivals = 0, departures = 0
  vehicles.each((vehicle, latest) => {
    if watch.is_moved_by(area, vehicle, latest.point) {
      if watch.inside.has(vehicle) { departures += 1 } else { arrivals += 1 }
    }
  })

  RedrawEffect { corners_added, arrivals, departures, visits: @visits + arrivals - departures }
}

// ## Giving back

pub fn Subscriber.free_some(edit self) -> Bool {
  claim identical(self, Subscriber { ..old self, outbox: @outbox })
  claim @knows_the_same(old self)

  @outbox.free_some()
}

// One of a subscriber's tables.
pub type SubscriberTable = areas | notices | visits(area: Name)

// Lists the tables that have too much capacity for the rows that are left.
pub fn Subscriber.sparse_tables(self) -> List<SubscriberTable> {
  var found = List<SubscriberTable>()
  if @watches.by_name.is_sparse() { found.push(:areas) }
  if @outbox.is_sparse() { found.push(:notices) }

  // The areas' tables of visits are judged as one group. Then most commands needn't look at each,
  // and thousands of small tables can't each keep spare rows.
  if tables.is_sparse(@watches.visit_capacity, @visits) {
    @watches.by_name.rows.each((name, watch) => {
      if watch.inside.is_loose() { found.push(:visits(name)) }
    })
  }

  found
}

pub fn Subscriber.rows_in(self, table: SubscriberTable) -> Size {
  match table {
    :areas => @area_count()
    :notices => @outbox.rows()
    :visits(area) => @watches.at(area).inside.size()
  }
}

pub fn Subscriber.shrink(edit self, table: SubscriberTable) {
  claim @knows_the_same(old self) and @keeps_areas(old self)
  claim @is_cut_off() == (old self).is_cut_off()
  claim @outbox.history == old @outbox.history

  match table {
    :areas => @watches.by_name.shrink()
    :notices => @outbox.shrink()
    :visits(area) => @watches.shrink_visits(area)
  }
}

// Cuts it off to free all that it uses, so it loses the notices that were waiting too.
pub fn Subscriber.evict(edit self) {
  claim @is_cut_off() and @memory_used() == 0

  @cut_off(:full)
  @outbox.drop_waiting()
}
