// A polygon that may have holes. Its edges, and those of its holes, are part of it.
import ./grid { Bounds, Point, Segment }
import ./span { Fraction, Span, path_end, path_start }

// The corners of an outline or a hole, in either direction.
pub type Ring = List<Point>

pub type Polygon { pub readonly edges: List<Segment>, pub readonly bounds: Bounds }

// The rings don't plainly have an inside and an outside.
pub data BadShape {}

// No ring may cross or touch itself or another, and each hole has to be cut from what's inside.
// This compares every pair of edges.
pub fn Polygon.new(outline: Ring, holes: [Ring] = []) -> Polygon fails BadShape {
  outer = ring_edges(outline)
  var bounds = outer[0].bounds()
  for corner in outline { bounds = bounds.including(corner) }

  var edges = outer
  inner = holes.map(hole => ring_edges(hole))
  for index, hole in inner {
    if hole.any(edge => meets_any(edge, edges)) { fail BadShape {} }

    // Rings that don't meet are wholly inside or outside each other, so one corner decides.
    corner = hole[0].from
    if not encloses(outer, corner) { fail BadShape {} }
    for other_index, other in inner {
      if other_index != index and encloses(other, corner) { fail BadShape {} }
    }

    edges.extend(hole)
  }

  Polygon { edges, bounds }
}

// A corner may be repeated, as when a ring ends with its first.
fn ring_edges(ring: Ring) -> List<Segment> fails BadShape {
  var edges = List<Segment>()
  for index, from in ring {
    to = ring[(index + 1) % ring.size]
    if from != to { edges.push(Segment { from, to }) }
  }

  if edges.size < 3 { fail BadShape {} }
  for index, edge in edges {
    if doubles_back(edge, edges[(index + 1) % edges.size]) { fail BadShape {} }

    // An edge shares a corner with the one before it, and the last shares one with the first.
    first = if index == edges.size - 1 { 1 } else { 0 }
    if index >= 2 and meets_any(edge, edges[first..index - 1]) { fail BadShape {} }
  }

  edges
}

fn doubles_back(edge: Segment, next: Segment) -> Bool {
  span.near_edge(edge, next, 0) is some(shared) and shared.start.is_before(shared.end)
}

fn meets_any(edge: Segment, others: [Segment]) -> Bool {
  bounds = edge.bounds()
  others.any(
    other => bounds.is_near(other.bounds(), 0) and span.near_edge(edge, other, 0) is not none
  )
}

// Whether the point is on an edge, or a ray from it to the right crosses an odd number of them.
fn encloses(edges: [Segment], point: Point) -> Bool {
  var is_odd = false
  for edge in edges {
    if point.y < min(edge.from.y, edge.to.y) or max(edge.from.y, edge.to.y) < point.y { continue }
    side = edge.side(point)
    if side == 0 and edge.bounds().has(point) { return true }

    // An edge has its lower end and not its upper one, so a ray through a corner is counted right.
    is_level = (edge.from.y > point.y) != (edge.to.y > point.y)
    is_odd = is_odd != (is_level and (side > 0) == (edge.dy() > 0))
  }

  is_odd
}

pub fn Polygon.contains(self, point: Point) -> Bool {
  @bounds.has(point) and encloses(@edges, point)
}

// Returns stretches of the path that are in the polygon. They leave out nothing but places where
// the path touches or follows an edge.
pub fn Polygon.interior(self, path: Segment) -> List<Span> {
  if path.from == path.to {
    return if @contains(path.from) { [Span { start: path_start, end: path_end }] } else { [] }
  }

  // Follow the path's whole line, moved a hair to the left so that it goes through no corner. It
  // comes from outside, and changes sides at each edge that it crosses.
  var starts_inside = false, cuts = List<Fraction>()
  for edge in @edges {
    if (path.side(edge.from) > 0) == (path.side(edge.to) > 0) { continue }
    first = edge.side(path.from)
    change = first - edge.side(path.to)
    part = first * change.sign()
    whole = change.abs()
    if part <= 0 {
      starts_inside = not starts_inside
    } else if part < whole {
      cuts.push(Fraction { part, whole })
    }
  }

  if starts_inside { cuts.push(path_start) }
  if cuts.size % 2 == 1 { cuts.push(path_end) }
  cuts.sort_with((a, b) => a.is_before(b))
  cuts.chunks(2).map(pair => Span { start: pair[0], end: pair[1] })
}
