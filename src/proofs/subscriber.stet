part of subscriber

spec fn Subscriber.has_crossings(
  self,
  name: Name,
  vehicle: Name,
  path: Segment,
  crossings: [Crossing],
) -> Bool {
  area = @area(name) else return false
  was_inside = @has_inside(name, vehicle)
  area.crossings(path, was_inside) returns _ and crossings == area.crossings(path, was_inside)
}

proof fn sorting_keeps_area(sorted: [AreaCrossing], found: [AreaCrossing], name: Name) {
  require is_permutation(sorted, found), sorted.sorted((a, b) => a.is_before(b))
  require is_in_order(crossings_of(found, name))
  claim crossings_of(sorted, name) == crossings_of(found, name)

  permutation_sorted(
    sorted.filter(each => each.area == name),
    found.filter(each => each.area == name),
    (a, b) => a.is_before(b),
  )
}

proof fn notices_by_area(
  found: [AreaCrossing],
  name: Name,
  vehicle: Name,
  trip: Trip,
  cause: Cause,
) {
  claim found
      .map(each => notice_of(each.area, each.crossing, vehicle, trip, cause))
      .filter(notice => notice.area == name)
    == crossings_of(found, name).map(crossing => notice_of(name, crossing, vehicle, trip, cause))

  if found.size > 0 {
    notices_by_area(found[..found.size - 1], name, vehicle, trip, cause)
  }
}

spec fn has_recorded(now: Watches, was: Watches, notices: [Notice]) -> Bool {
  (every name: Name { identical(now.get(name)?.area, was.get(name)?.area) }) and every name: Name {
    every vehicle: Name {
      is_inside(now, name, vehicle)
        == (is_inside(was, name, vehicle) != changes_side(notices, name, vehicle))
    }
  }
}

// News of one vehicle brings a subscriber up to date on it, and changes nothing about the others.
pub proof fn keeps_up(
  now: Subscriber,
  was: Subscriber,
  notices: [Notice],
  vehicle: Name,
  latest: Position?,
) {
  require now.has_heard(was, notices), was.would_know(notices, vehicle, latest)
  claim now.knows(vehicle, latest)
  claim every other: Name {
    every position: Position? {
      if other != vehicle and was.knows(other, position) { now.knows(other, position) }
    }
  }

  if now.is_cut_off() { return }
  prove every name: Name {
    every other: Name {
      now.has_inside(name, other)
        == (was.has_inside(name, other) != changes_side(notices, name, other))
    }
  }

  prove every name: Name {
    every other: Name { other == vehicle or not changes_side(notices, name, other) }
  }
}
