part of counting

spec fn below(keys: [Int], key: Int) -> Int { keys.count(other => other < key) }

// Where the item at `i` goes.
spec fn place(keys: [Int], i: Int) -> Int {
  opaque

  claim if 0 <= i < keys.size { 0 <= result < keys.size } by { is_in_its_run(keys, i) }

  if 0 <= i < keys.size { below(keys, keys[i]) + keys[..i].count_of(keys[i]) } else { 0 }
}

proof fn one_more_key(keys: [Int], key: Int) {
  claim below(keys, key + 1) == below(keys, key) + keys.count_of(key)

  if keys.size > 0 { one_more_key(keys[..keys.size - 1], key) }
}

proof fn is_in_its_run(keys: [Int], i: Int) {
  require 0 <= i < keys.size
  claim below(keys, keys[i]) + keys[..i].count_of(keys[i]) < below(keys, keys[i] + 1)
}

proof fn places_differ(keys: [Int], i: Int, j: Int) {
  require 0 <= i < j < keys.size
  claim place(keys, i) != place(keys, j)

  is_in_its_run(keys, i)
  if keys[i] == keys[j] { prove keys[..j] == keys[..i] + [keys[i]] + keys[i + 1..j] }
}

proof fn none_is_lost<T: Exact>(keys: [Int], items: [T], sorted: [T]) {
  require keys.size == items.size, sorted.size == items.size
  require every i in 0..items.size { identical(sorted[place(keys, i)], items[i]) }
  claim is_permutation(sorted, items)

  prove every j in 0..keys.size {
    every i in 0..j { place(keys, i) != place(keys, j) }
  } by {
    places_differ(keys, i, j)
  }

  moves_keep_items(range_list(0, keys.size).map(i => place(keys, i)), items, sorted)
}

// Each item has moved to a place of its own.
proof fn moves_keep_items<T: Exact>(places: [Int], items: [T], moved: [T]) {
  require places.size == items.size, moved.size == items.size
  require every i in 0..items.size {
    0 <= places[i] < items.size and identical(moved[places[i]], items[i])
  }

  require every j in 0..items.size {
    every i in 0..j { places[i] != places[j] }
  }

  claim is_permutation(moved, items)
  decreases items.size

  if items.size > 0 {
    last = items.size - 1
    gone = places[last]
    moves_keep_items(
      places[..last].map(at => if at > gone { at - 1 } else { at }),
      items[..last],
      moved.without(gone),
    )
  }
}
