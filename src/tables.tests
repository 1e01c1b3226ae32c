type Few = Int where 0 <= it <= 7
type Step = put(Few, Int) | remove(Few) | shrink

test "a table that shrinks has the rows of a Map, and knows the most since it was fitted" (
  steps: List<Step>,
) {
  var rows = Shrinking<Int, Int>(), model = Map<Int, Int>(), most = 0
  for step in steps {
    match step {
      :put(key, value) => {
        rows.put(key, value)
        model[key] = value
      }
      :remove(key) => {
        rows.remove(key)
        _ = model.swap_remove(key)
      }
      :shrink => rows.shrink()
    }

    most = if step is :shrink or model.size == 0 { model.size } else { max(most, model.size) }
    expect (rows.size(), rows.capacity) == (model.size, most)
    for key in 0..=7 { expect rows.get(key) == model.get(key) }
  }
}

test "as its rows go, a table becomes loose and then sparse" {
  var rows = Shrinking<Int, ()>()
  for key in 0..300 { rows.put(key, ()) }
  for left in reverse 1..300 {
    rows.remove(left)
    expect (rows.is_sparse(), rows.is_loose()) == (left < 118, left < 200)
  }
}
