// Works out which stretch of a straight path lies near an edge. Places along the path are exact
// fractions, so no corner is too thin to notice.
import ./grid { Margin, Segment }
import ./place { Place }

// A place along a path, from 0 at its start to 1 at its end. It isn't in lowest terms, so don't
// compare two with `==`.
pub data Fraction { part: Int, whole: Int } where 0 <= part <= whole and whole > 0

pub const path_start = Fraction { part: 0, whole: 1 }
pub const path_end = Fraction { part: 1, whole: 1 }

pub fn Fraction.is_before(self, other: Fraction) -> Bool {
  i128(@part) * other.whole < i128(other.part) * @whole
}

pub spec fn Fraction.ties_with(self, other: Fraction) -> Bool {
  not @is_before(other) and not other.is_before(self)
}

pub spec fn place_at(path: Segment, at: Fraction) -> Place {
  Segment { from, to } = path
  Place { x: scaled(from.x, to.x, at), y: scaled(from.y, to.y, at), scale: at.whole }
}

// A stretch of a path, with both of its ends.
pub data Span { start: Fraction, end: Fraction } where not end.is_before(start)

pub spec fn covers(span: Span?, at: Fraction) -> Bool {
  span is some(it) and not at.is_before(it.start) and not it.end.is_before(at)
}

// Returns the stretch of the path that's within the margin of the edge, along both axes. With no
// margin, that's where the two meet.
//
// The points near an edge form the hexagon that a square covers as it slides along the edge. That's
// where three bands overlap: one in x, one in y and one along the edge's line.
pub fn near_edge(path: Segment, edge: Segment, margin: Margin) -> Span? {
  claim every at: Fraction {
    covers(result, at) == place_at(path, at).is_near(edge, margin)
  } by {
    side_is_steady(path, at, edge)
  }

  Segment { from, to } = edge
  width = margin * (edge.dx().abs() + edge.dy().abs())
  in_x = in_band(path.from.x, path.to.x, min(from.x, to.x) - margin, max(from.x, to.x) + margin)
  in_y = in_band(path.from.y, path.to.y, min(from.y, to.y) - margin, max(from.y, to.y) + margin)
  along = in_band(edge.side(path.from), edge.side(path.to), -width, width)
  overlap(overlap(in_x, in_y), along)
}

pub proof fn side_is_steady(path: Segment, at: Fraction, edge: Segment) {
  claim place_at(path, at).side_of(edge) == scaled(edge.side(path.from), edge.side(path.to), at)
}

// For a quantity that goes steadily from `first` to `last` along a path, returns the stretch on
// which it's between `low` and `high`.
fn in_band(first: Int, last: Int, low: Int, high: Int) -> Span? {
  require low <= high
  claim every at: Fraction { covers(result, at) == is_in_band(at, first, last, low, high) }

  if max(first, last) < low or high < min(first, last) { return none }
  whole = (last - first).abs()
  start = if first < low {
    Fraction { part: low - first, whole }
  } else if high < first {
    Fraction { part: first - high, whole }
  } else {
    path_start
  }

  end = if high < last {
    Fraction { part: high - first, whole }
  } else if last < low {
    Fraction { part: first - low, whole }
  } else {
    path_end
  }

  Span { start, end }
}

spec fn is_in_band(at: Fraction, first: Int, last: Int, low: Int, high: Int) -> Bool {
  low * at.whole <= scaled(first, last, at) <= high * at.whole
}

// The value that such a quantity has at a place, times `at.whole`.
spec fn scaled(first: Int, last: Int, at: Fraction) -> Int {
  first * at.whole + (last - first) * at.part
}

fn overlap(a: Span?, b: Span?) -> Span? {
  claim every at: Fraction { covers(result, at) == (covers(a, at) and covers(b, at)) }

  first = try a
  second = try b
  start = if first.start.is_before(second.start) { second.start } else { first.start }
  end = if second.end.is_before(first.end) { second.end } else { first.end }
  if end.is_before(start) { none } else { Span { start, end } }
}

// ## What "near" means

// Whether a place on the path and a place on the edge are within the margin of each other, along
// both axes.
pub spec fn is_close(
  path: Segment,
  at: Fraction,
  edge: Segment,
  on: Fraction,
  margin: Int,
) -> Bool {
  limit = margin * at.whole * on.whole
  gap(path.from.x, path.to.x, at, edge.from.x, edge.to.x, on).abs() <= limit
    and gap(path.from.y, path.to.y, at, edge.from.y, edge.to.y, on).abs() <= limit
}

// The difference in one coordinate between places on two segments, times both of their wholes.
spec fn gap(first: Int, last: Int, at: Fraction, from: Int, to: Int, on: Fraction) -> Int {
  scaled(first, last, at) * on.whole - scaled(from, to, on) * at.whole
}

// The three bands leave out no place that's close to any part of the edge.
pub proof fn close_is_near(
  path: Segment,
  at: Fraction,
  edge: Segment,
  on: Fraction,
  margin: Margin,
) {
  require is_close(path, at, edge, on, margin)
  claim place_at(path, at).is_near(edge, margin)

  side_is_steady(path, at, edge)
  close_along_axis(scaled(path.from.x, path.to.x, at), at.whole, edge.from.x, edge.to.x, on, margin)
  close_along_axis(scaled(path.from.y, path.to.y, at), at.whole, edge.from.y, edge.to.y, on, margin)

  gap_x = gap(path.from.x, path.to.x, at, edge.from.x, edge.to.x, on)
  gap_y = gap(path.from.y, path.to.y, at, edge.from.y, edge.to.y, on)
  side = scaled(edge.side(path.from), edge.side(path.to), at)
  close_to_line(side, on.whole, edge.dx(), edge.dy(), gap_x, gap_y, margin * at.whole)
}

proof fn close_along_axis(value: Int, whole: Int, from: Int, to: Int, on: Fraction, margin: Int) {
  require whole > 0
  require (value * on.whole - scaled(from, to, on) * whole).abs() <= margin * whole * on.whole
  claim (min(from, to) - margin) * whole <= value <= (max(from, to) + margin) * whole
}

proof fn close_to_line(
  side: Int,
  whole: Int,
  dx: Int,
  dy: Int,
  gap_x: Int,
  gap_y: Int,
  reach: Int,
) {
  require whole > 0, side * whole == dx * gap_y - dy * gap_x
  require gap_x.abs() <= reach * whole, gap_y.abs() <= reach * whole
  claim side.abs() <= reach * (dx.abs() + dy.abs())

  prove (dx * gap_y).abs() <= dx.abs() * reach * whole
  prove (dy * gap_x).abs() <= dy.abs() * reach * whole
}
