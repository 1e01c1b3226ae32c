// Why counting edges along a path gives the same answer as the even-odd rule, which counts them
// along a ray to the right.
part of polygon

spec fn straddles(path: Segment, edge: Segment) -> Bool {
  (path.side(edge.from) > 0) != (path.side(edge.to) > 0)
}

// Whether the path's line crosses the edge before it gets to `at`.
spec fn has_passed(path: Segment, at: Fraction, edge: Segment) -> Bool {
  straddles(path, edge) and (place_at(path, at).side_of(edge) > 0) != (path.side(edge.to) > 0)
}

spec fn has_passed_odd(path: Segment, at: Fraction, edges: [Segment]) -> Bool {
  edges.count(edge => has_passed(path, at, edge)) % 2 == 1
}

spec fn cuts_up_to(cuts: [Fraction], at: Fraction) -> Int {
  cuts.count(cut => not at.is_before(cut))
}

spec fn is_odd_at(cuts: [Fraction], at: Fraction) -> Bool { cuts_up_to(cuts, at) % 2 == 1 }

spec fn has_cut(cuts: [Fraction], at: Fraction) -> Bool {
  any cut in cuts { cut.ties_with(at) }
}

spec fn follows_line(cuts: [Fraction], path: Segment, edges: [Segment], at: Fraction) -> Bool {
  place_at(path, at).is_near_any(edges, 0)
    or (is_odd_at(cuts, at) or has_cut(cuts, at)) == has_passed_odd(path, at, edges)
}

// ## Two rays from one place

proof fn rays_agree(path: Segment, at: Fraction, edges: [Segment]) {
  spec place = place_at(path, at)

  require is_closed(edges), path.from != path.to

  claim place.is_near_any(edges, 0) or place.is_inside(edges) == has_passed_odd(path, at, edges)

  if place.is_near_any(edges, 0) { return }
  prove every edge in edges {
    (place.ray_crosses(edge) != has_passed(path, at, edge))
      == (is_between_rays(path, at, edge.from) != is_between_rays(path, at, edge.to))
  } by {
    edge_between_rays(path, at, edge)
  }

  same_parity(
    edges,
    edge => place.ray_crosses(edge),
    edge => has_passed(path, at, edge),
    corner => is_between_rays(path, at, corner),
  )
}

spec fn heading(path: Segment) -> Vector {
  Vector { x: path.to.x - path.from.x, y: path.to.y - path.from.y }
}

// One ray goes to the right, and the other goes back along the path.
spec fn is_between_rays(path: Segment, at: Fraction, corner: Point) -> Bool {
  is_in_wedge(heading(path), offset(place_at(path, at), corner))
}

spec fn is_in_wedge(ahead: Vector, corner: Vector) -> Bool {
  if ahead.y > 0 { return corner.y <= 0 and cross(ahead, corner) <= 0 }
  if ahead.y < 0 { return corner.y > 0 and cross(ahead, corner) > 0 }
  if ahead.x > 0 { corner.y > 0 } else { corner.y == 0 and corner.x > 0 }
}

// An edge crosses just one of the rays exactly when just one of its ends is between them.
proof fn edge_between_rays(path: Segment, at: Fraction, edge: Segment) {
  spec place = place_at(path, at)

  require path.from != path.to, not place.is_near(edge, 0)

  claim (place.ray_crosses(edge) != has_passed(path, at, edge))
    == (is_between_rays(path, at, edge.from) != is_between_rays(path, at, edge.to))

  seen_from_path(path, at, edge)
  edge_and_wedge(heading(path), offset(place, edge.from), offset(place, edge.to))
}

// Moves the origin to a place on the path.
proof fn seen_from_path(path: Segment, at: Fraction, edge: Segment) {
  spec place = place_at(path, at)
  spec a = offset(place, edge.from)
  spec b = offset(place, edge.to)
  claim cross(a, b).sign() == place.side_of(edge).sign()
  claim (cross(heading(path), a) > 0) == (path.side(edge.from) > 0)
  claim (cross(heading(path), b) > 0) == (path.side(edge.to) > 0)
  claim place.is_near(edge, 0) == has_origin(a, b)

  side_is_cross(place, edge)
  scaling_keeps_sign(cross(heading(path), a), path.side(edge.from), at.whole)

  // The same goes for the edge's other end.
  scaling_keeps_sign(cross(heading(path), b), path.side(edge.to), at.whole)
}

spec fn has_origin(a: Vector, b: Vector) -> Bool {
  cross(a, b) == 0 and min(a.x, b.x) <= 0 <= max(a.x, b.x) and min(a.y, b.y) <= 0 <= max(a.y, b.y)
}

proof fn edge_and_wedge(ahead: Vector, a: Vector, b: Vector) {
  spec crosses_right = (a.y > 0) != (b.y > 0) and (cross(a, b) > 0) == (b.y > 0)
  spec crosses_back =
    (cross(ahead, a) > 0) != (cross(ahead, b) > 0) and (cross(a, b) > 0) != (cross(ahead, b) > 0)

  require ahead.x != 0 or ahead.y != 0, not has_origin(a, b)

  claim (crosses_right != crosses_back) == (is_in_wedge(ahead, a) != is_in_wedge(ahead, b))

  if ahead.y != 0 {
    // Any three vectors in a plane are tied by this identity, which rules out the other signs.
    signs_add_up(cross(ahead, b), a.y, cross(a, b), ahead.y, cross(ahead, a), b.y)
  }
}

spec fn product_sign(a: Int, b: Int) -> Int {
  if a == 0 or b == 0 { 0 } else if (a > 0) == (b > 0) { 1 } else { -1 }
}

proof fn signs_add_up(a: Int, b: Int, c: Int, d: Int, e: Int, f: Int) {
  spec first = product_sign(c, d)
  spec second = product_sign(e, f)

  require a * b == c * d + e * f

  claim (first != 0 and first == -second) or product_sign(a, b) == (first + second).sign()
}

proof fn line_meets_edge(ahead: Vector, a: Vector, b: Vector) {
  claim if (cross(ahead, a) > 0) != (cross(ahead, b) > 0) and cross(a, b) == 0 { has_origin(a, b) }

  signs_add_up(cross(ahead, b), a.x, cross(a, b), ahead.x, cross(ahead, a), b.x)
}

// If an edge has an end on each side of the path's line, their lines meet once, and on the edge.
proof fn meets_on_edge(path: Segment, at: Fraction, edge: Segment) {
  spec side = place_at(path, at).side_of(edge)
  spec change = edge.side(path.from) - edge.side(path.to)
  claim if straddles(path, edge) and side == 0 { place_at(path, at).is_near(edge, 0) }
  claim change == path.side(edge.to) - path.side(edge.from)
  claim side == edge.side(path.from) * at.whole - change * at.part

  seen_from_path(path, at, edge)
  place = place_at(path, at)
  line_meets_edge(heading(path), offset(place, edge.from), offset(place, edge.to))
}

// ## A path that goes nowhere

proof fn scale_is_ignored(place: Place, point: Point, edges: [Segment]) {
  require place.x == point.x * place.scale, place.y == point.y * place.scale
  claim place.is_inside(edges) == place_of(point).is_inside(edges)

  prove every edge in edges {
    place.is_near(edge, 0) == place_of(point).is_near(edge, 0)
      and place.ray_crosses(edge) == place_of(point).ray_crosses(edge)
  } by {
    edge_ignores_scale(place, point, edge)
  }
}

proof fn edge_ignores_scale(place: Place, point: Point, edge: Segment) {
  require place.x == point.x * place.scale, place.y == point.y * place.scale
  claim place.is_near(edge, 0) == place_of(point).is_near(edge, 0)
  claim place.ray_crosses(edge) == place_of(point).ray_crosses(edge)

  scaling_keeps_sign(place.side_of(edge), place_of(point).side_of(edge), place.scale)
}

// ## Pairing the cuts

proof fn pairs_cover(cuts: [Fraction], spans: [Span], at: Fraction) {
  require cuts.sorted((a, b) => a.is_before(b)), cuts.size == 2 * spans.size
  require every i, span in spans { span.start == cuts[2 * i] and span.end == cuts[2 * i + 1] }
  claim any_covers(spans, at) == (is_odd_at(cuts, at) or has_cut(cuts, at))

  count = cuts_up_to(cuts, at)
  passed_cuts_come_first(cuts, at)
  prove if count % 2 == 1 { covers(spans[count / 2], at) }
}

proof fn passed_cuts_come_first(cuts: [Fraction], at: Fraction) {
  require cuts.sorted((a, b) => a.is_before(b))
  claim every i, cut in cuts { at.is_before(cut) == (i >= cuts_up_to(cuts, at)) }

  if cuts.size > 0 { passed_cuts_come_first(cuts[..cuts.size - 1], at) }
}

proof fn closing_cut_is_harmless(given: [Fraction], cuts: [Fraction], at: Fraction) {
  spec closed = if given.size % 2 == 1 { given + [path_end] } else { given }

  require is_permutation(cuts, closed)

  claim (is_odd_at(cuts, at) or has_cut(cuts, at)) == (is_odd_at(given, at) or has_cut(given, at))

  prove if not at.is_before(path_end) { cuts_up_to(given, at) == given.size }
}
