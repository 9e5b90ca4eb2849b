// A counting sort, for keys that are small numbers.
part proofs/counting

// Copies `items` to `sorted` in the order of their keys, where `key` is given an item's position.
// `ends` comes with a zero for each key, and is left with where that key's items end.
pub inline fn sort_into<T: Plain>(
  items: [T],
  edit sorted: [T],
  edit ends: [Size],
  key: fn(Size) -> Size,
) {
  require sorted.size == items.size
  proved require every end in ends { end == 0 }
  claim is_permutation(sorted, items)
  claim every k in 1..ends.size { ends[k - 1] <= ends[k] }
  claim every end in ends { end <= items.size }
  claim (ends.last() else 0) == items.size

  spec var keys: List<Int> = []
  for i in 0..items.size {
    invariant keys.size == i and every j in 0..i { keys[j] == key(j) and 0 <= keys[j] < ends.size }

    own = key(i)
    ends[own] += 1
    spec keys += [own]
  }

  var start: Size = 0
  for k in 0..ends.size {
    invariant start == below(keys, k)
    invariant every j in 0..ends.size {
      ends[j] == if j < k { below(keys, j) } else { keys.count_of(j) }
    }

    (ends[k], start) = (start, start + ends[k])
    proof one_more_key(keys, k)
  }

  for i, item in items {
    invariant every k in 0..ends.size { ends[k] == below(keys, k) + keys[..i].count_of(k) }

    // No item overwrites an earlier one.
    invariant every j in 0..i { identical(sorted[place(keys, j)], items[j]) }

    edit next = ends[key(i)]
    prove next == place(keys, i)
    prove every j in 0..i { place(keys, j) != place(keys, i) } by { places_differ(keys, j, i) }
    sorted[next] = item
    next += 1
  }

  proof none_is_lost(keys, items, sorted)
}
