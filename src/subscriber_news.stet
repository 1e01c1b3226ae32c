// Works out what a subscriber has to be told about a vehicle. Nothing here changes it.
part of subscriber

// Returns the notices that an event calls for.
pub fn Subscriber.news_of(self, vehicle: Name, event: Event) -> List<Notice> {
  proved require @knows(vehicle, event.earlier())
  claim never panics
  claim @may_hear(result) and @would_know(result, vehicle, event.later())
  claim if event is :moved(trip) { result == @notices_for(vehicle, trip, :crossed) }
  claim if event is :appeared(first) {
    result == @notices_for(vehicle, Trip.standing(first), :appeared)
  }

  claim if event is :forgotten(_) {
    every notice in result { notice.direction is :leave }
  }

  match event {
    :appeared(first) => @notices_for(vehicle, Trip.standing(first), :appeared)
    :moved(trip) => @notices_for(vehicle, trip, :crossed)
    :forgotten(latest) => @farewells_for(vehicle, latest)
  }
}

// Returns the notices that take a forgotten vehicle out of its areas.
fn Subscriber.farewells_for(self, vehicle: Name, latest: Position) -> List<Notice> {
  claim @may_hear(result) and @would_know(result, vehicle, none)
  claim every notice in result { notice.direction is :leave }

  areas = @areas_with(vehicle).sorted()
  notices =
    areas.map(area => Notice { direction: :leave, area, vehicle, at: latest, cause: :forgotten })
  proof history.one_notice_each(notices)
  notices
}

fn Subscriber.areas_with(self, vehicle: Name) -> List<Name> {
  claim is_distinct(result)
  claim every name: Name { result.has(name) == @has_inside(name, vehicle) }

  keys_where(@watches.by_name.rows, (_, watch) => watch.inside.has(vehicle))
}

// Returns the notices that a trip calls for, in the order that the vehicle came to them.
fn Subscriber.notices_for(self, vehicle: Name, trip: Trip, cause: Cause) -> List<Notice> {
  proved require @knows(vehicle, trip.from) or @knows(vehicle, none)

  // **Every crossing becomes a notice,** once and in order, whether or not its area was skipped.
  claim every name: Name {
    if @area(name) is some(area)
        and area.crossings(trip.path(), @has_inside(name, vehicle)) returns crossings {
      result.filter(notice => notice.area == name)
        == crossings.map(crossing => notice_of(name, crossing, vehicle, trip, cause))
    }
  }

  claim @may_hear(result)
  claim @would_know(result, vehicle, trip.to)

  // Time never goes back, even from one area's notice to another's.
  claim every i in 1..result.size { result[i - 1].at.time <= result[i].at.time }

  found = @crossings(vehicle, trip.path())
  notices = found.map(each => notice_of(each.area, each.crossing, vehicle, trip, cause))
  prove every name: Name {
    notices.filter(notice => notice.area == name)
      == crossings_of(found, name).map(crossing => notice_of(name, crossing, vehicle, trip, cause))
  } by {
    notices_by_area(found, name, vehicle, trip, cause)
  }

  prove every index, notice in notices {
    (notice.direction is :leave)
      == (@has_inside(notice.area, vehicle) != follows_odd(notices, index))
  } by {
    history.place_in_area(notices, index)
    notices_by_area(found, notice.area, vehicle, trip, cause)
    prove alternates(crossings_of(found, notice.area), @has_inside(notice.area, vehicle))
  }

  prove every name: Name {
    changes_side(notices, name, vehicle) == (crossings_of(found, name).size % 2 == 1)
  } by {
    notices_by_area(found, name, vehicle, trip, cause)
  }

  prove every i in 1..notices.size { notices[i - 1].at.time <= notices[i].at.time } by {
    position.time_goes_on(trip, found[i - 1].crossing.at, found[i].crossing.at)
  }

  notices
}

fn notice_of(area: Name, crossing: Crossing, vehicle: Name, trip: Trip, cause: Cause) -> Notice {
  Notice { direction: crossing.direction, area, vehicle, at: trip.position_at(crossing.at), cause }
}

data AreaCrossing { area: Name, crossing: Crossing }

fn AreaCrossing.is_before(self, other: AreaCrossing) -> Bool {
  @crossing.is_before(other.crossing)
    or (not other.crossing.is_before(@crossing) and @area < other.area)
}

spec fn crossings_of(found: [AreaCrossing], name: Name) -> [Crossing] {
  found.filter(each => each.area == name).map(each => each.crossing)
}

// Returns the crossings of all the areas, merged in the order of the path.
fn Subscriber.crossings(self, vehicle: Name, path: Segment) -> List<AreaCrossing> {
  proved require every name: Name {
    if @area(name) is some(area) and @has_inside(name, vehicle) {
      area.has_within_margin(place_of(path.from))
    }
  }

  claim every name: Name {
    if @area(name) is some(area)
        and area.crossings(path, @has_inside(name, vehicle)) returns crossings {
      crossings_of(result, name) == crossings
    }
  }

  claim every name: Name {
    if @area(name) is some(area) {
      area.allows(path.to, @has_inside(name, vehicle) == (crossings_of(result, name).size % 2 == 0))
    }
  }

  claim every each in result { @has_area(each.area) }
  claim every name: Name {
    alternates(crossings_of(result, name), @has_inside(name, vehicle))
  }

  claim every i in 1..result.size {
    not result[i].crossing.at.is_before(result[i - 1].crossing.at)
  }

  nearby = @areas_in_reach(path.bounds())
  var found = List<AreaCrossing>()
  for index, name in nearby {
    invariant every other: Name {
      if nearby[..index].has(other) {
        @has_crossings(other, vehicle, path, crossings_of(found, other))
      } else {
        crossings_of(found, other).is_empty()
      }
    }

    invariant every other: Name {
      is_in_order(crossings_of(found, other))
        and alternates(crossings_of(found, other), @has_inside(other, vehicle))
    }

    watch = @watches.at(name)
    crossings = watch.area.crossings(path, watch.inside.has(vehicle))
    prove not nearby[..index].has(name)
    prove @has_crossings(name, vehicle, path, crossings)
    add_crossings(edit found, name, crossings)
    prove identical(crossings_of(found, name), crossings)
  }

  prove every name: Name {
    if @area(name) is some(area) {
      area.allows(path.to, @has_inside(name, vehicle) == (crossings_of(found, name).size % 2 == 0))
    }
  } by {
    if not nearby.has(name) {
      out_of_reach(@watches.at(name).area, path, @has_inside(name, vehicle))
    }
  }

  spec unsorted = found
  merge(edit found)
  prove every name: Name {
    if @area(name) is some(area)
        and area.crossings(path, @has_inside(name, vehicle)) returns crossings {
      crossings_of(found, name) == crossings
    }
  } by {
    if not nearby.has(name) {
      out_of_reach(@watches.at(name).area, path, @has_inside(name, vehicle))
    }

    prove crossings_of(unsorted, name)
      == @watches.at(name).area.crossings(path, @has_inside(name, vehicle))
    prove is_in_order(crossings_of(unsorted, name))
  }

  found
}

fn Subscriber.areas_in_reach(self, bounds: Bounds) -> List<Name> {
  claim every name in result { @has_area(name) }
  claim every name: Name {
    if @area(name) is some(area) and area.is_in_reach(bounds) { result.has(name) }
  }

  claim is_distinct(result)

  keys_where(@watches.by_name.rows, (_, watch) => watch.area.is_in_reach(bounds))
}

fn add_crossings(edit found: List<AreaCrossing>, area: Name, crossings: [Crossing]) {
  claim every each in found { each.area == area or (old found).has(each) }
  claim every name: Name {
    crossings_of(found, name)
      == crossings_of(old found, name) + if name == area { crossings } else { [] }
  }

  for crossing in crossings { found.push(AreaCrossing { area, crossing }) }
}

// Each area's crossings are already in order, so sorting only interleaves them.
fn merge(edit found: List<AreaCrossing>) {
  claim is_permutation(found, old found)
  claim found.sorted((a, b) => a.is_before(b))
  claim every name: Name {
    if is_in_order(crossings_of(old found, name)) {
      crossings_of(found, name) == crossings_of(old found, name)
    }
  } by {
    sorting_keeps_area(found, old found, name)
  }

  found.sort_with((a, b) => a.is_before(b))
}
