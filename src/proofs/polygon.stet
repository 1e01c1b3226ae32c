part of polygon

proof fn rotated(starts: [Point], ends: [Point], first: Point) {
  require starts + [first] == [first] + ends
  claim is_permutation(starts, ends)

  prove every corner in starts + ends { starts.count_of(corner) == ends.count_of(corner) } by {
    count_of_concat(starts, [first], corner)
  }
}

// Going round a ring, you come out of a region as often as you go in. So two tests that differ on
// just the edges that go in or out are both passed by an odd number of edges, or both by an even.
proof fn same_parity(
  edges: [Segment],
  first: fn(Segment) -> Bool,
  second: fn(Segment) -> Bool,
  region: fn(Point) -> Bool,
) {
  require is_closed(edges)
  require every edge in edges {
    (first(edge) != second(edge)) == (region(edge.from) != region(edge.to))
  }

  claim edges.count(first) % 2 == edges.count(second) % 2

  counts_add_to_even(edges, first, second, region)
}

proof fn counts_add_to_even(
  edges: [Segment],
  first: fn(Segment) -> Bool,
  second: fn(Segment) -> Bool,
  region: fn(Point) -> Bool,
) {
  spec starts = edges.map(edge => edge.from).sum(corner => Int(region(corner)))
  spec ends = edges.map(edge => edge.to).sum(corner => Int(region(corner)))

  require every edge in edges {
    (first(edge) != second(edge)) == (region(edge.from) != region(edge.to))
  }

  claim (edges.count(first) + edges.count(second) + starts + ends) % 2 == 0

  if edges.size > 0 {
    counts_add_to_even(edges[..edges.size - 1], first, second, region)
  }
}

pub proof fn inside_is_in_bounds(polygon: Polygon, place: Place) {
  claim if place.is_inside(polygon.edges) { place.is_within(polygon.bounds, 0) }

  if place.is_within(polygon.bounds, 0) { return }

  // From the left, a ray crosses every edge that's level with it. From elsewhere, it crosses none.
  is_left = place.x < polygon.bounds.low.x * place.scale
  prove every edge in polygon.edges {
    not place.is_near(edge, 0)
      and place.ray_crosses(edge)
        == (is_left and place.is_below(edge.from) != place.is_below(edge.to))
  } by {
    ray_from_outside(place, edge, polygon.bounds)
  }

  same_parity(
    polygon.edges,
    edge => place.ray_crosses(edge),
    _ => false,
    corner => is_left and place.is_below(corner),
  )
}

proof fn ray_from_outside(place: Place, edge: Segment, bounds: Bounds) {
  require bounds.has(edge.from), bounds.has(edge.to), not place.is_within(bounds, 0)
  claim place.ray_crosses(edge)
    == (place.x < bounds.low.x * place.scale
      and place.is_below(edge.from) != place.is_below(edge.to))

  (a, b) = (offset(place, edge.from), offset(place, edge.to))
  side_is_cross(place, edge)
  level_edge(a, b)
}

spec data Vector { x: Int, y: Int }

spec fn cross(a: Vector, b: Vector) -> Int { a.x * b.y - a.y * b.x }

// The way from a place to a corner, times the place's scale.
spec fn offset(place: Place, corner: Point) -> Vector {
  Vector { x: corner.x * place.scale - place.x, y: corner.y * place.scale - place.y }
}

proof fn side_is_cross(place: Place, edge: Segment) {
  spec turn = cross(offset(place, edge.from), offset(place, edge.to))
  claim turn.sign() == place.side_of(edge).sign()

  scaling_keeps_sign(turn, place.side_of(edge), place.scale)
}

proof fn scaling_keeps_sign(product: Int, value: Int, scale: Int) {
  require scale > 0, product == value * scale
  claim product.sign() == value.sign()
}

proof fn level_edge(a: Vector, b: Vector) {
  claim if (a.y > 0) != (b.y > 0) and a.x > 0 and b.x > 0 { (cross(a, b) > 0) == (b.y > 0) }
  claim if (a.y > 0) != (b.y > 0) and a.x < 0 and b.x < 0 { (cross(a, b) > 0) != (b.y > 0) }
}
