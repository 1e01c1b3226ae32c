// What the library's Table lacks: a way to shrink, and claims on listing its keys.
import shared_state { Table, Visitor }

// A table is sparse once its capacity is over this percentage of its rows, plus a few rows that
// aren't worth a change to get back. So over half have gone, and shrinking costs less than removing
// them did.
const sparse_percent = 200
const spare_rows_allowed = 64

// When several tables are sparse as a group, each that's over this percentage is shrunk. It's
// lower, so that the group ends up well short of sparse, and isn't searched again at the next
// removal.
const loose_percent = 150

// A Table keeps capacity for the most rows that it has had. This one knows how many that is, and
// can shrink. That copies every row, so it's left to a change of its own, unless there's no row
// left to copy: removing the last one frees the table at once.
pub type Shrinking<K: Key + Copy + Owned, V: Copy + Owned> {
  pub readonly rows: Table<K, V> = Table(),
  pub readonly capacity: Size = 0,
}

pub fn Shrinking.new<K: Key + Copy + Owned, V: Copy + Owned>() -> Shrinking<K, V> { Shrinking {} }

pub inline fn Shrinking.size(self) -> Size { @rows.size() }
pub inline fn Shrinking.has(self, key: read K) -> Bool { @rows.has(key) }
pub inline fn Shrinking.get(self, key: read K) -> read V? { @rows.get(key) }
pub inline fn Shrinking.at(self, key: read K) -> read V { @rows.at(key) }
pub inline fn Shrinking.at_to_edit(edit self, key: read K) -> edit V { @rows.at_to_edit(key) }

pub fn Shrinking.visit(edit self, edit visitor: Visitor) {
  claim every key: K { identical(@get(key), (old self).get(key)) }

  @rows.visit(edit visitor)
}

pub fn Shrinking.visit_with_rows(
  edit self,
  edit visitor: Visitor,
  visit_row: fn(edit V, edit Visitor),
) {
  @rows.visit_with_rows(edit visitor, visit_row)
}

pub fn Shrinking.put(edit self, key: read K, take row: V) {
  @rows.put(key, row)
  @capacity = max(@capacity, @size())
}

pub fn Shrinking.remove(edit self, key: read K) {
  @rows.remove(key)
  if @rows.is_empty() { @shrink() }
}

pub fn Shrinking.is_sparse(self) -> Bool { is_sparse(@capacity, @size()) }

pub fn is_sparse(capacity: Size, rows: Size) -> Bool {
  100 * (capacity - spare_rows_allowed) > sparse_percent * rows
}

pub fn Shrinking.is_loose(self) -> Bool { 100 * @capacity > loose_percent * @size() }

pub fn Shrinking.shrink(edit self) {
  claim every key: K { identical(@get(key), (old self).get(key)) }
  claim @capacity == @size()

  var fitted = Table<K, V>()
  keys = keys_where(@rows, (_, _) => true)
  for index, key in keys {
    invariant every each: K {
      if keys[..index].has(each) {
        identical(fitted.get(each), @get(each))
      } else {
        not fitted.has(each)
      }
    }

    fitted.put(key, @at(key))
  }

  self = Shrinking { capacity: fitted.size(), rows: fitted }
}

pub spec fn is_distinct<T: Exact>(items: [T]) -> Bool {
  every j in 0..items.size {
    every i in 0..j { not identical(items[i], items[j]) }
  }
}

// Returns the keys of the rows that match, in no particular order.
pub fn keys_where<K: Key + Copy + Owned, V: Copy + Owned>(
  rows: Table<K, V>,
  matches: fn(K, V) -> Bool,
) -> List<K> {
  claim is_distinct(result)
  claim every key in result { rows.get(key) is some(row) and matches(key, row) }
  claim every key: K {
    if rows.get(key) is some(row) and matches(key, row) { result.has(key) }
  }

  var keys = List<K>()
  rows.each((key, row) => {
    invariant is_distinct(keys)

    prove not keys.has(key)
    if matches(key, row) { keys.push(key) }
  })

  keys
}

pub fn remove_all<K: Key + Copy + Owned, V: Copy + Owned>(edit rows: Shrinking<K, V>, keys: [K]) {
  claim every key: K {
    if keys.has(key) {
      rows.get(key) is none
    } else {
      identical(rows.get(key), (old rows).get(key))
    }
  }

  for key in keys { rows.remove(key) }
}
