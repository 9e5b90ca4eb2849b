test "it's a stable sort, and says where each key's items end" (items: List<u8>) {
  var sorted = copy items, ends = [Size(0); 5]
  sort_into(items, edit sorted, edit ends, i => items[i] % 5)
  expect sorted == items.sorted_by(item => item % 5)
  for key, end in ends { expect end == items.count(item => item % 5 <= key) }
}
