fn text_of(collection: Collection, count: Count, seed: Int) -> Text {
  var bytes = List<u8>()
  write(collection, count, seed, line => bytes.extend(line))
  bytes.into_text() else panic("the lines are text")
}

test "what's made up can be read, and is all on the same twenty sieves" (seed: Int) {
  references = sheets.parse(text_of(:references, 6, seed))
  samples = sheets.parse(text_of(:samples, 3, seed))
  expect (references.specimens.size, samples.specimens.size) == (6, 3)
  expect references.stack.sieves.size == 20
  expect references.stack == samples.stack
  expect references.specimens.all(specimen => specimen.kind is not none)
}

test "a seed repeats its data, and another seed doesn't" {
  expect text_of(:references, 9, 1).starts_with(text_of(:references, 5, 1))
  expect text_of(:references, 5, 1) != text_of(:references, 5, 2)
}

test "a place nearly always resembles one of its own kind" {
  known = sheets.parse(text_of(:references, 400, 1))
  unknown = sheets.parse(text_of(:references, 50, 2))
  var agreeing = 0
  for i, matches in ranking.rank_all(known.curves(), unknown.curves(), 1) {
    if known.specimens[matches[0].reference].kind == unknown.specimens[i].kind { agreeing += 1 }
  }

  expect agreeing >= 45
}
