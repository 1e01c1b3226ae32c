// A polygon that may have holes. Its edges, and those of its holes, are part of it.
import ./grid { Bounds, Point, Segment }
import ./place { Place, place_of }
import ./span { Fraction, Span, covers, path_end, path_start, place_at }

part proofs/interior, proofs/polygon

// The corners of an outline or a hole, in either direction.
pub type Ring = List<Point>

pub type Polygon { pub readonly edges: List<Segment>, pub readonly bounds: Bounds }
  claim is_closed(@edges)
  claim every edge in @edges { @bounds.has(edge.from) and @bounds.has(edge.to) }

// As many edges start at each corner as end there, so they form rings with no gap.
spec fn is_closed(edges: [Segment]) -> Bool {
  is_permutation(edges.map(edge => edge.from), edges.map(edge => edge.to))
}

// The rings don't plainly have an inside and an outside.
pub data BadShape {}

// No ring may cross or touch itself or another, and each hole has to be cut from what's inside.
// This compares every pair of edges.
pub fn Polygon.new(outline: Ring, holes: [Ring] = []) -> Polygon fails BadShape {
  // Its edges are the ones that were drawn.
  claim if succeeds { result.edges == drawn_edges(outline, holes) }

  outer = ring_edges(outline)
  var edges = outer
  inner = holes.map(hole => ring_edges(hole))
  for index, hole in inner {
    invariant is_closed(edges)
    invariant edges == outer + holes[..index].flat_map(ring => sides_of(ring))

    if hole.any(edge => meets_any(edge, edges)) { fail BadShape {} }

    // Rings that don't meet are wholly inside or outside each other, so one corner decides.
    corner = hole[0].from
    if not encloses(outer, corner) { fail BadShape {} }
    for other_index, other in inner {
      if other_index != index and encloses(other, corner) { fail BadShape {} }
    }

    edges.extend(hole)
  }

  Polygon { edges, bounds: bounds_of(edges) }
}

fn bounds_of(edges: [Segment]) -> Bounds {
  claim every edge in edges { result.has(edge.from) and result.has(edge.to) }

  var bounds = edges[0].bounds()
  for edge in edges { bounds = bounds.including(edge.from).including(edge.to) }
  bounds
}

pub spec fn drawn_edges(outline: Ring, holes: [Ring]) -> [Segment] {
  sides_of(outline) + holes.flat_map(hole => sides_of(hole))
}

// A corner may be repeated, as when a ring ends with its first.
spec fn sides_of(ring: [Point]) -> [Segment] { first_sides(ring, ring.size) }

spec fn first_sides(ring: [Point], count: Int) -> [Segment] {
  require count <= ring.size

  range_list(0, count)
    .map(i => Segment { from: ring[i], to: ring[(i + 1) % ring.size] })
    .filter(side => side.from != side.to)
}

fn ring_edges(ring: Ring) -> List<Segment> fails BadShape {
  claim if succeeds { is_closed(result) and result == sides_of(ring) }

  var edges = List<Segment>()
  for index, from in ring {
    invariant edges == first_sides(ring, index)
    invariant if ring.size > 0 {
      edges.map(edge => edge.from) + [ring[index % ring.size]]
        == [ring[0]] + edges.map(edge => edge.to)
    } else {
      edges.is_empty()
    }

    to = ring[(index + 1) % ring.size]
    if from != to { edges.push(Segment { from, to }) }
  }

  if edges.size < 3 { fail BadShape {} }
  proof rotated(edges.map(edge => edge.from), edges.map(edge => edge.to), ring[0])
  for index, edge in edges {
    if doubles_back(edge, edges[(index + 1) % edges.size]) { fail BadShape {} }

    // An edge shares a corner with the one before it, and the last shares one with the first.
    first = if index == edges.size - 1 { 1 } else { 0 }
    if index >= 2 and meets_any(edge, edges[first..index - 1]) { fail BadShape {} }
  }

  edges
}

fn doubles_back(edge: Segment, next: Segment) -> Bool {
  span.near_edge(edge, next, 0) is some(shared) and shared.start.is_before(shared.end)
}

fn meets_any(edge: Segment, others: [Segment]) -> Bool {
  bounds = edge.bounds()
  others.any(
    other => bounds.is_near(other.bounds(), 0) and span.near_edge(edge, other, 0) is not none
  )
}

// Whether the point is on an edge, or a ray from it to the right crosses an odd number of them.
fn encloses(edges: [Segment], point: Point) -> Bool {
  claim result == place_of(point).is_inside(edges)

  var is_odd = false
  for index, edge in edges {
    invariant every done in edges[..index] { not place_of(point).is_near(done, 0) }
    invariant is_odd == (edges[..index].count(done => place_of(point).ray_crosses(done)) % 2 == 1)

    if point.y < min(edge.from.y, edge.to.y) or max(edge.from.y, edge.to.y) < point.y { continue }
    side = edge.side(point)
    if side == 0 and edge.bounds().has(point) { return true }

    // An edge has its lower end and not its upper one, so a ray through a corner is counted right.
    is_level = (edge.from.y > point.y) != (edge.to.y > point.y)
    is_odd = is_odd != (is_level and (side > 0) == (edge.dy() > 0))
  }

  is_odd
}

pub fn Polygon.contains(self, point: Point) -> Bool {
  claim result == place_of(point).is_inside(@edges)

  proof inside_is_in_bounds(self, place_of(point))
  @bounds.has(point) and encloses(@edges, point)
}

// Returns stretches of the path that are in the polygon. They leave out nothing but places where
// the path touches or follows an edge.
pub fn Polygon.interior(self, path: Segment) -> List<Span> {
  claim every at: Fraction {
    if any_covers(result, at) { place_at(path, at).is_inside(@edges) }
  }

  claim every at: Fraction {
    if place_at(path, at).is_inside(@edges) {
      any_covers(result, at) or place_at(path, at).is_near_any(@edges, 0)
    }
  }

  if path.from == path.to {
    prove every at: Fraction {
      place_at(path, at).is_inside(@edges) == place_of(path.from).is_inside(@edges)
    } by {
      scale_is_ignored(place_at(path, at), path.from, @edges)
    }

    return if @contains(path.from) { [Span { start: path_start, end: path_end }] } else { [] }
  }

  prove every at: Fraction {
    place_at(path, at).is_near_any(@edges, 0)
      or place_at(path, at).is_inside(@edges) == has_passed_odd(path, at, @edges)
  } by {
    rays_agree(path, at, @edges)
  }

  pair_up(cuts_along(path, @edges))
}

pub spec fn any_covers(spans: [Span], at: Fraction) -> Bool {
  any span in spans { covers(span, at) }
}

// Returns the places where a path changes sides, in no order. Its start is one if it starts inside.
//
// This follows the path's whole line, moved a hair to the left so that it goes through no corner.
// It comes from outside, and changes sides at each edge that it crosses.
fn cuts_along(path: Segment, edges: [Segment]) -> List<Fraction> {
  claim every at: Fraction { follows_line(result, path, edges, at) }

  var starts_inside = false, cuts = List<Fraction>()
  for index, edge in edges {
    invariant every at: Fraction {
      if has_cut(cuts, at) { place_at(path, at).is_near_any(edges, 0) }
    }

    invariant every at: Fraction {
      place_at(path, at).is_near_any(edges, 0)
        or (starts_inside != is_odd_at(cuts, at)) == has_passed_odd(path, at, edges[..index])
    }

    match meeting(path, edge) {
      :behind => starts_inside = not starts_inside
      :at(cut) => cuts.push(cut)
      :not_reached => {}
    }
  }

  if starts_inside { cuts.push(path_start) }
  cuts
}

// Where a path's line crosses an edge.
type Meeting = behind | at(Fraction) | not_reached

fn meeting(path: Segment, edge: Segment) -> Meeting {
  claim if result is :at(cut) { cut.part > 0 }
  claim every at: Fraction {
    if result is :at(cut) and cut.ties_with(at) { place_at(path, at).is_near(edge, 0) }
  } by {
    meets_on_edge(path, at, edge)
  }

  claim every at: Fraction {
    place_at(path, at).is_near(edge, 0)
      or has_passed(path, at, edge)
        == (result is :behind or (result is :at(cut) and not at.is_before(cut)))
  } by {
    meets_on_edge(path, at, edge)
  }

  if (path.side(edge.from) > 0) == (path.side(edge.to) > 0) { return :not_reached }
  first = edge.side(path.from)
  change = first - edge.side(path.to)
  part = first * change.sign()
  whole = change.abs()
  if part <= 0 {
    :behind
  } else if part < whole {
    :at(Fraction { part, whole })
  } else {
    :not_reached
  }
}

// Returns the stretches from the first cut to the second, from the third to the fourth, and so on.
fn pair_up(take cuts: List<Fraction>) -> List<Span> {
  claim every at: Fraction {
    any_covers(result, at) == (is_odd_at(cuts, at) or has_cut(cuts, at))
  }

  spec given = cuts
  if cuts.size % 2 == 1 { cuts.push(path_end) }
  cuts.sort_with((a, b) => a.is_before(b))
  spans = List.filled_by(cuts.size / 2, i => Span { start: cuts[2 * i], end: cuts[2 * i + 1] })
  prove every at: Fraction {
    any_covers(spans, at) == (is_odd_at(given, at) or has_cut(given, at))
  } by {
    pairs_cover(cuts, spans, at)
    closing_cut_is_harmless(given, cuts, at)
  }

  spans
}
