part of place

proof fn band_scales(dx: Int, dy: Int, x: Int, y: Int, reach: Int, scale: Int) {
  require scale > 0, (dx * y - dy * x).abs() <= reach * (dx.abs() + dy.abs())
  claim (dx * scale * y - dy * scale * x).abs() <= reach * ((dx * scale).abs() + (dy * scale).abs())
}

// How far from the origin to (dx, dy) you have to go, to be within reach of (x, y).
spec fn first_close(x: Int, y: Int, dx: Int, dy: Int, reach: Int) -> Share {
  require reach >= 0, (dx * y - dy * x).abs() <= reach * (dx.abs() + dy.abs())
  require min(dx, 0) - reach <= x <= max(dx, 0) + reach,
    min(dy, 0) - reach <= y <= max(dy, 0) + reach
  decreases Int(dx < 0) + Int(dy < 0)
  claim 0 <= result.part <= result.whole and result.whole > 0
  claim is_close_on_axis(x, dx, result.part, result.whole, reach)
  claim is_close_on_axis(y, dy, result.part, result.whole, reach)

  if dx < 0 { return first_close(-x, y, -dx, dy, reach) }
  if dy < 0 { return first_close(x, -y, dx, -dy, reach) }
  if x <= reach and y <= reach { return Share { part: 0, whole: 1 } }
  if y <= reach or (x > reach and (x - reach) * dy >= (y - reach) * dx) {
    Share { part: x - reach, whole: dx }
  } else {
    Share { part: y - reach, whole: dy }
  }
}
