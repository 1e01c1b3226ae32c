// When a vehicle enters and leaves an area. It enters on touching the polygon, and leaves on going
// further than the margin from it.
import ./grid { Bounds, Margin, Point, Segment }
import ./place { Place, place_of }
import ./polygon { Polygon }
import ./span { Fraction, Span, covers, near_edge, path_end, path_start, place_at }

part proofs/area

pub data Area { polygon: Polygon, margin: Margin }

pub fn Area.corners(self) -> Size { @polygon.edges.size }

pub spec fn Area.has(self, place: Place) -> Bool { place.is_inside(@polygon.edges) }

pub spec fn Area.has_within_margin(self, place: Place) -> Bool {
  @has(place) or place.is_near_any(@polygon.edges, @margin)
}

// Whether a vehicle at the point may count as inside, or as outside. In the margin, it may be
// either.
pub spec fn Area.allows(self, point: Point, is_inside: Bool) -> Bool {
  if is_inside { @has_within_margin(place_of(point)) } else { not @has(place_of(point)) }
}

// If this is false, nothing inside the bounds is within the margin of the polygon.
pub fn Area.is_in_reach(self, bounds: Bounds) -> Bool { @polygon.bounds.is_near(bounds, @margin) }

// Whether a vehicle that stands at the point counts as inside, once its area has become this one.
pub fn Area.counts_inside(self, point: Point, was_inside: Bool) -> Bool {
  claim result
    == if was_inside { @has_within_margin(place_of(point)) } else { @has(place_of(point)) }

  if @polygon.contains(point) { return true }
  was_inside
    and @margin > 0
    and @is_in_reach(point.bounds())
    and @polygon.edges.any(edge => edge.is_near(point, @margin))
}

// **An area that's out of reach has no crossing,** so it can be skipped.
pub proof fn out_of_reach(area: Area, path: Segment, was_inside: Bool) {
  require not area.is_in_reach(path.bounds())
  require not was_inside or area.has_within_margin(place_of(path.from))
  claim not was_inside and area.allows(path.to, false)
  claim if area.crossings(path, was_inside) returns found { found.is_empty() }

  prove every at: Fraction { not area.has_within_margin(place_at(path, at)) } by {
    beyond_margin(area, path, at)
  }

  prove place_at(path, path_start) == place_of(path.from)
  prove place_at(path, path_end) == place_of(path.to)
}

pub type Direction = enter | leave

// The vehicle counts as inside at the very place of a crossing, so it leaves just after `at`.
pub data Crossing { direction: Direction, at: Fraction }

// At one place, entering comes first. So a vehicle that goes over a border enters the new area
// before it leaves the old one, just as it does if it reports a position on that border.
pub fn Crossing.is_before(self, other: Crossing) -> Bool {
  @at.is_before(other.at)
    or (not other.at.is_before(@at) and @direction is :enter and other.direction is :leave)
}

// Returns the crossings along a path, for a vehicle that counted as inside at its start, or didn't.
pub fn Area.crossings(self, path: Segment, was_inside: Bool) -> List<Crossing> {
  claim alternates(result, was_inside)
  claim is_in_order(result)

  // **No pass is missed.** Wherever the vehicle is in the polygon, it has entered and not yet left.
  claim every at: Fraction {
    if @has(place_at(path, at)) { is_inside_at(result, was_inside, at) }
  }

  // **No false arrival.** It only enters at a place that's in the polygon.
  claim every crossing in result {
    if crossing.direction is :enter { @has(place_at(path, crossing.at)) }
  }

  // **No missed departure.** Once it has set off, it's outside wherever it's beyond the margin.
  claim every at: Fraction {
    if is_inside_at(result, was_inside, at) and path_start.is_before(at) {
      @has_within_margin(place_at(path, at))
    }
  }

  // No crossing is left over for the next path, so that one starts from the truth.
  claim every crossing in result { crossing.has_happened_by(path_end) }
  claim @allows(path.to, was_inside == (result.size % 2 == 0))

  // **No flicker.** It never leaves at a place where it goes on within the margin of an edge.
  claim every edge in @polygon.edges {
    if near_edge(path, edge, @margin) is some(near) { never_leaves_in(result, near) }
  }

  sweep(@stretches(path), was_inside)
}

pub spec fn Crossing.has_happened_by(self, at: Fraction) -> Bool {
  if @direction is :enter { not at.is_before(@at) } else { @at.is_before(at) }
}

// Whether the crossings put the vehicle inside, at a place along their path.
pub spec fn is_inside_at(crossings: [Crossing], was_inside: Bool, at: Fraction) -> Bool {
  was_inside == (crossings.count(crossing => crossing.has_happened_by(at)) % 2 == 0)
}

pub spec fn alternates(crossings: [Crossing], was_inside: Bool) -> Bool {
  every i in 0..crossings.size {
    (crossings[i].direction is :leave) == (was_inside == (i % 2 == 0))
  }
}

pub spec fn is_in_order(crossings: [Crossing]) -> Bool {
  every i in 1..crossings.size { crossings[i - 1].is_before(crossings[i]) }
}

// Leaving at the stretch's very end is allowed, unless the path ends there too.
spec fn never_leaves_in(crossings: [Crossing], stretch: Span) -> Bool {
  every crossing in crossings {
    if crossing.direction is :leave {
      crossing.at.is_before(path_end)
        and (crossing.at.is_before(stretch.start) or not crossing.at.is_before(stretch.end))
    }
  }
}

// A stretch of the path that's in the polygon, or else only known to be within the margin of it.
data Stretch { span: Span, is_in_polygon: Bool }

// Returns stretches, which may overlap, in the order of their starts.
fn Area.stretches(self, path: Segment) -> List<Stretch> {
  claim is_sorted(result)
  claim every edge in @polygon.edges { has_edge(result, path, edge, @margin) }
  claim every stretch in result { @is_true_of(stretch, path) }
  claim every at: Fraction {
    if @has(place_at(path, at)) { is_in_polygon_at(result, at) }
  }

  var found = @polygon.interior(path).map(span => Stretch { span, is_in_polygon: true })
  for index, edge in @polygon.edges {
    invariant every done in @polygon.edges[..index] { has_edge(found, path, done, @margin) }
    invariant every at: Fraction {
      if @has(place_at(path, at)) {
        is_in_polygon_at(found, at) or place_at(path, at).is_near_any(@polygon.edges[index..], 0)
      }
    }

    if near_edge(path, edge, @margin) is some(near) {
      found.push(Stretch { span: near, is_in_polygon: false })
    }

    if near_edge(path, edge, 0) is some(met) {
      found.push(Stretch { span: met, is_in_polygon: true })
    }
  }

  found.sort_with((a, b) => a.span.start.is_before(b.span.start))
  found
}

// A vehicle enters at a stretch that's in the polygon, and leaves at the next gap between
// stretches.
fn sweep(stretches: [Stretch], was_inside: Bool) -> List<Crossing> {
  proved require is_sorted(stretches)
  claim alternates(result, was_inside)
  claim is_in_order(result)
  claim every stretch in stretches { never_leaves_in(result, stretch.span) }
  claim every crossing in result { crossing.has_happened_by(path_end) }
  claim every crossing in result {
    if crossing.direction is :enter { is_in_polygon_at(stretches, crossing.at) }
  }

  claim every at: Fraction {
    if is_in_polygon_at(stretches, at) { is_inside_at(result, was_inside, at) }
  }

  claim every at: Fraction {
    if is_inside_at(result, was_inside, at) and path_start.is_before(at) {
      is_covered_at(stretches, at)
    }
  }

  var crossings = List<Crossing>(), is_inside = was_inside
  var reach = path_start  // the furthest end of the stretches so far
  for index, stretch in stretches {
    invariant is_inside == (was_inside == (crossings.size % 2 == 0))
    invariant every done in stretches[..index] { not reach.is_before(done.span.end) }

    invariant if crossings.last() is some(last) {
      if is_inside {
        not reach.is_before(last.at)
      } else {
        every i in index..stretches.size { last.at.is_before(stretches[i].span.start) }
      }
    }

    invariant every at: Fraction {
      if reach.is_before(at) or has_started(stretches.get(index), at) {
        is_inside_at(crossings, was_inside, at) == is_inside
      }
    }

    invariant every at: Fraction {
      if has_started(stretches.get(index), at) and not reach.is_before(at) {
        is_covered_at(stretches, at)
      }
    }

    invariant every at: Fraction {
      if is_in_polygon_at(stretches[..index], at) {
        is_inside_at(crossings, was_inside, at) and not reach.is_before(at)
      }
    }

    invariant every at: Fraction {
      if is_inside_at(crossings, was_inside, at) and path_start.is_before(at) {
        is_covered_at(stretches, at) or reach.is_before(at)
      }
    }

    Span { start, end } = stretch.span
    if is_inside and reach.is_before(start) {
      crossings.push(Crossing { direction: :leave, at: reach })
      is_inside = false
    }

    if stretch.is_in_polygon and not is_inside {
      crossings.push(Crossing { direction: :enter, at: start })
      is_inside = true
    }

    if reach.is_before(end) { reach = end }
  }

  if is_inside and reach.is_before(path_end) {
    crossings.push(Crossing { direction: :leave, at: reach })
  }

  crossings
}
