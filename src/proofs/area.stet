part of area

proof fn beyond_margin(area: Area, path: Segment, at: Fraction) {
  spec place = place_at(path, at)

  require not area.is_in_reach(path.bounds())

  claim not area.has_within_margin(place)

  prove place.is_within(path.bounds(), 0)
  prove not place.is_within(area.polygon.bounds, area.margin)
  polygon.inside_is_in_bounds(area.polygon, place)
}

spec fn Area.is_true_of(self, stretch: Stretch, path: Segment) -> Bool {
  every at: Fraction {
    if covers(stretch.span, at) {
      if stretch.is_in_polygon {
        @has(place_at(path, at))
      } else {
        @has_within_margin(place_at(path, at))
      }
    }
  }
}

spec fn is_in_polygon_at(stretches: [Stretch], at: Fraction) -> Bool {
  any stretch in stretches { stretch.is_in_polygon and covers(stretch.span, at) }
}

spec fn is_covered_at(stretches: [Stretch], at: Fraction) -> Bool {
  any stretch in stretches { covers(stretch.span, at) }
}

spec fn is_sorted(stretches: [Stretch]) -> Bool {
  every j in 0..stretches.size {
    every i in 0..j {
      not stretches[j].span.start.is_before(stretches[i].span.start)
    }
  }
}

spec fn has_edge(stretches: [Stretch], path: Segment, edge: Segment, margin: Margin) -> Bool {
  if near_edge(path, edge, margin) is some(near) {
    any each in stretches { each.span == near }
  }
}

spec fn has_started(stretch: Stretch?, at: Fraction) -> Bool {
  stretch is some(it) and not at.is_before(it.span.start)
}
