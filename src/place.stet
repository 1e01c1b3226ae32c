// What the claims mean by "near an edge" and "inside". None of this runs.
import ./grid { Bounds, Point, Segment }

part proofs/place

// The exact spot (x / scale, y / scale), which may lie between the grid's points.
pub spec data Place { x: Int, y: Int, scale: Int } where scale > 0

pub spec fn place_of(point: Point) -> Place { Place { x: point.x, y: point.y, scale: 1 } }

pub spec fn Place.is_within(self, bounds: Bounds, margin: Int) -> Bool {
  (bounds.low.x - margin) * @scale <= @x <= (bounds.high.x + margin) * @scale
    and (bounds.low.y - margin) * @scale <= @y <= (bounds.high.y + margin) * @scale
}

// This is positive to the left of the edge's line, negative to its right and zero on it.
pub spec fn Place.side_of(self, edge: Segment) -> Int {
  Segment { from, to } = edge
  (to.x - from.x) * (@y - from.y * @scale) - (to.y - from.y) * (@x - from.x * @scale)
}

// With no margin, this says that the place is on the edge.
pub spec fn Place.is_near(self, edge: Segment, margin: Int) -> Bool {
  Segment { from, to } = edge
  width = margin * ((to.x - from.x).abs() + (to.y - from.y).abs())
  (min(from.x, to.x) - margin) * @scale <= @x <= (max(from.x, to.x) + margin) * @scale
    and (min(from.y, to.y) - margin) * @scale <= @y <= (max(from.y, to.y) + margin) * @scale
    and -width * @scale <= @side_of(edge) <= width * @scale
}

pub spec fn Place.is_near_any(self, edges: [Segment], margin: Int) -> Bool {
  any edge in edges { @is_near(edge, margin) }
}

pub spec fn Place.is_below(self, corner: Point) -> Bool { @y < corner.y * @scale }

// Whether a ray from the place to the right crosses the edge.
pub spec fn Place.ray_crosses(self, edge: Segment) -> Bool {
  @is_below(edge.from) != @is_below(edge.to) and (@side_of(edge) > 0) == @is_below(edge.to)
}

// The even-odd rule, with the boundary counted as inside.
pub spec fn Place.is_inside(self, edges: [Segment]) -> Bool {
  @is_near_any(edges, 0) or edges.count(edge => @ray_crosses(edge)) % 2 == 1
}

// ## Whatever is near an edge is close to a part of it
// `span.close_is_near` proves the reverse.

// Whether the spot that's `part / whole` of the way along the edge is within the margin of the
// place, along both axes.
pub spec fn Place.is_close_at(self, edge: Segment, part: Int, whole: Int, margin: Int) -> Bool {
  Segment { from, to } = edge
  0 <= part <= whole
    and whole > 0
    and is_close_on_axis(
      @x - from.x * @scale,
      (to.x - from.x) * @scale,
      part,
      whole,
      margin * @scale,
    )
    and is_close_on_axis(
      @y - from.y * @scale,
      (to.y - from.y) * @scale,
      part,
      whole,
      margin * @scale,
    )
}

spec fn is_close_on_axis(offset: Int, length: Int, part: Int, whole: Int, reach: Int) -> Bool {
  (offset * whole - length * part).abs() <= reach * whole
}

pub spec data Share { part: Int, whole: Int }

pub proof fn near_is_close(place: Place, edge: Segment, margin: Int) {
  require margin >= 0, place.is_near(edge, margin)
  claim any on: Share { place.is_close_at(edge, on.part, on.whole, margin) }

  Segment { from, to } = edge
  (x, y) = (place.x - from.x * place.scale, place.y - from.y * place.scale)
  (dx, dy) = ((to.x - from.x) * place.scale, (to.y - from.y) * place.scale)
  reach = margin * place.scale
  prove min(dx, 0) - reach <= x <= max(dx, 0) + reach
  prove min(dy, 0) - reach <= y <= max(dy, 0) + reach
  band_scales(to.x - from.x, to.y - from.y, x, y, reach, place.scale)
  on = first_close(x, y, dx, dy, reach)
  prove place.is_close_at(edge, on.part, on.whole, margin)
}
