// Table's own ways to list keys have no claims, so this one says what the other proofs need.
import shared_state { Table }

pub spec fn is_distinct<T: Exact>(items: [T]) -> Bool {
  every j in 0..items.size {
    every i in 0..j { not identical(items[i], items[j]) }
  }
}

// Returns the keys of the rows that match, in no particular order.
pub fn keys_where<K: Key + Copy + Owned, V: Copy + Owned>(
  rows: Table<K, V>,
  matches: fn(K, V) -> Bool,
) -> List<K> {
  claim is_distinct(result)
  claim every key in result { rows.get(key) is some(row) and matches(key, row) }
  claim every key: K {
    if rows.get(key) is some(row) and matches(key, row) { result.has(key) }
  }

  var keys = List<K>()
  rows.each((key, row) => {
    invariant is_distinct(keys)

    prove not keys.has(key)
    if matches(key, row) { keys.push(key) }
  })

  keys
}

pub fn remove_all<K: Key + Copy + Owned, V: Copy + Owned>(edit rows: Table<K, V>, keys: [K]) {
  claim every key: K {
    if keys.has(key) {
      rows.get(key) is none
    } else {
      identical(rows.get(key), (old rows).get(key))
    }
  }

  for key in keys { rows.remove(key) }
}
