// Compares Area.crossings with a slow model, which creeps along the path and asks at each step
// where the vehicle is. The model calls none of the program's geometry.
import random
import ./area { Area, Direction }
import ./grid { Margin, Point, Segment }
import ./polygon { Polygon, Ring }
import ./shapes { ring }

type SmallMargin = Int where 0 <= it <= 2

type Spot = (Int, Int)   // a point, with its coordinates scaled up to whole numbers
type Share = (Int, Int)  // a numerator and a denominator

fn turn(a: Spot, b: Spot, c: Spot) -> Int {
  ((b.0 - a.0) * (c.1 - a.1) - (b.1 - a.1) * (c.0 - a.0)).sign()
}

fn is_on(spot: Spot, a: Spot, b: Spot) -> Bool {
  turn(a, b, spot) == 0 and (a.0 - spot.0) * (b.0 - spot.0) + (a.1 - spot.1) * (b.1 - spot.1) <= 0
}

fn lines_meet(a: Spot, b: Spot, c: Spot, d: Spot) -> Bool {
  is_crossing = turn(a, b, c) * turn(a, b, d) < 0 and turn(c, d, a) * turn(c, d, b) < 0
  is_crossing or is_on(a, c, d) or is_on(b, c, d) or is_on(c, a, b) or is_on(d, a, b)
}

fn sides(corners: [Spot]) -> List<(Spot, Spot)> {
  List.filled_by(corners.size, i => (corners[i], corners[(i + 1) % corners.size]))
}

fn winds_around(corners: [Spot], spot: Spot) -> Bool {
  var winding = 0
  for (a, b) in sides(corners) {
    if a.0 <= spot.0 < b.0 and turn(a, b, spot) < 0 { winding += 1 }
    if b.0 <= spot.0 < a.0 and turn(a, b, spot) > 0 { winding -= 1 }
  }

  winding != 0
}

// Whether a square around the spot has any of the polygon in it. The first ring is the outline.
fn is_within(rings: [List<Spot>], spot: Spot, reach: Int) -> Bool {
  if winds_around(rings[0], spot) and not rings[1..].any(hole => winds_around(hole, spot)) {
    return true
  }

  (x, y) = spot
  square = [
    (x - reach, y - reach),
    (x + reach, y - reach),
    (x + reach, y + reach),
    (x - reach, y + reach),
  ]
  rings.flat_map(corners => sides(corners)).any(((a, b)) => {
    max((a.0 - x).abs(), (a.1 - y).abs()) <= reach
      or sides(square).any(((c, d)) => lines_meet(a, b, c, d))
  })
}

fn reduced(part: Int, whole: Int) -> Share { (part / part.gcd(whole), whole / part.gcd(whole)) }

// Returns every place where the path crosses a whole-number line that's upright, level or parallel
// to an edge, and a place between each two of those.
fn steps(rings: [Ring], path: Segment) -> List<Share> {
  (dx, dy) = (path.to.x - path.from.x, path.to.y - path.from.y)
  var wholes = Set.of([1, dx.abs(), dy.abs()])
  for corners in rings {
    for (a, b) in sides(corners.map(corner => (Int(corner.x), Int(corner.y)))) {
      wholes.add((dx * (b.1 - a.1) - dy * (b.0 - a.0)).abs())
    }
  }

  var places = Set<Share>()
  for whole in wholes.filter(whole => whole > 0) {
    for part in 0..=whole { places.add(reduced(part, whole)) }
  }

  var all = List<Share>()
  for place in places.keys().sorted_by(place => F64(place.0) / F64(place.1)) {
    if all.last() is some(last) { all.push((last.0 + place.0, last.1 + place.1)) }
    all.push(place)
  }

  all
}

fn scaled_up(rings: [Ring], factor: Int) -> List<List<Spot>> {
  rings.map(corners => corners.map(corner => (corner.x * factor, corner.y * factor)))
}

fn model(rings: [Ring], margin: Int, path: Segment, was_inside: Bool) -> List<(Direction, Share)> {
  var found = List<(Direction, Share)>(), is_inside = was_inside, previous = (0, 1)
  for (part, whole) in steps(rings, path) {
    scaled = scaled_up(rings, whole)
    x = path.from.x * (whole - part) + path.to.x * part
    y = path.from.y * (whole - part) + path.to.y * part
    if is_inside != is_within(scaled, (x, y), if is_inside { margin * whole } else { 0 }) {
      found.push(if is_inside { (:leave, previous) } else { (:enter, (part, whole)) })
      is_inside = not is_inside
    }

    previous = (part, whole)
  }

  found
}

// Stretches the small grid over nearly all of the real one, which mustn't change any answer.
const zoom = 50_000_000

fn zoomed(point: Point) -> Point {
  Point { x: point.x * zoom - 1_000_000_000, y: point.y * zoom + 550_000_000 }
}

fn actual(area: Area, path: Segment, was_inside: Bool) -> List<(Direction, Share)> {
  area.crossings(path, was_inside)
    .map(each => (each.direction, reduced(each.at.part, each.at.whole)))
}

fn compare(rings: [Ring], margin: SmallMargin, route: [Point]) {
  area = Area { polygon: Polygon(rings[0], rings[1..]), margin }
  large_rings = rings.map(corners => corners.map(corner => zoomed(corner)))
  large = Area { polygon: Polygon(large_rings[0], large_rings[1..]), margin: margin * zoom }
  var is_inside = false
  for index, to in route {
    path = Segment { from: route[max(index - 1, 0)], to }
    expected = model(rings, margin, path, is_inside)
    expect actual(area, path, is_inside) == expected
    expect actual(large, Segment { from: zoomed(path.from), to: zoomed(to) }, is_inside) == expected
    expect area.polygon.contains(to) == is_within(scaled_up(rings, 1), (to.x, to.y), 0)
    for was_inside in [true, false] {
      stays = is_within(scaled_up(rings, 1), (to.x, to.y), if was_inside { margin } else { 0 })
      expect area.counts_inside(to, was_inside) == stays
      expect large.counts_inside(zoomed(to), was_inside) == stays
    }

    if expected.size % 2 == 1 { is_inside = not is_inside }
  }
}

// On a grid this small, paths often hit corners and follow edges.
fn random_points(edit rng: random.Rng, count: Size) -> List<Point> {
  List.filled_by(count, _ => Point { x: rng.below(10), y: rng.below(10) })
}

test "awkward shapes agree with the model" {
  text = each(
    "0,0 9,0 9,9 0,9 / 1,1 8,1 8,8 1,8",
    "1,1 8,1 8,8 1,8 / 2,2 4,2 3,4 / 5,3 7,5 5,7 4,5",
    "0,0 9,0 9,9 7,9 7,2 2,2 2,9 0,9",
    "0,1 2,8 3,2 5,8 6,2 8,8 9,1 5,1",
    "0,0 9,8 8,7",
  )
  margin = each(0..=2)
  var rng = random.new(1)
  compare(text.split('/').map(part => ring(part)), margin, random_points(edit rng, 100))
}

test "random shapes agree with the model" (seed: u64, margin: SmallMargin) {
  var rng = random.new(seed)
  loop {
    outline = random_points(edit rng, 3 + rng.below(5))
    _ = Polygon(outline) catch _ { continue }
    return compare([outline], margin, random_points(edit rng, 6))
  }
}

// ## Which shapes are accepted

fn is_simple(corners: [Spot]) -> Bool {
  edges = sides(corners).filter(((a, b)) => a != b)
  for i, (a, b) in edges {
    for j, (c, d) in edges {
      if j == (i + 1) % edges.size {
        if is_on(d, a, b) or is_on(a, c, d) { return false }
      } else if j != i and i != (j + 1) % edges.size and lines_meet(a, b, c, d) {
        return false
      }
    }
  }

  edges.size >= 3
}

fn is_well_formed(rings: [List<Spot>]) -> Bool {
  for i, one in rings {
    if not is_simple(one) { return false }
    for j, other in rings {
      if i == 0 or i == j { continue }
      if sides(one).any(((a, b)) => sides(other).any(((c, d)) => lines_meet(a, b, c, d))) {
        return false
      }

      if one.any(corner => winds_around(other, corner) != (j == 0)) { return false }
    }
  }

  true
}

test "a shape is accepted exactly when the model finds it well formed" (seed: u64) {
  var rng = random.new(seed)
  for _ in 0..20 {
    // Random holes seldom fit a random outline, so half of the outlines are roomy.
    outline = if rng.below(2) == 0 {
      ring("-1,-1 10,0 10,10 0,10")
    } else {
      random_points(edit rng, 3 + rng.below(4))
    }

    holes = List.filled_by(rng.below(3), _ => random_points(edit rng, 3))
    is_accepted = (Polygon(outline, holes).edges.size > 0) catch _ { false }
    expect is_accepted == is_well_formed(scaled_up([outline] + holes, 1))
  }
}
