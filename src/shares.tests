fn loads(sources: [(List<Int>, Size?)]) -> List<Load> {
  List.filled_by(sources.size, at => Load {
    record: at + 1,
    fields: sources[at].0,
    kg: sources[at].1,
  })
}

test "a bin is divided in proportion to each field's loads" {
  expect by_loads(900, loads([([1], 400), ([2], 250), ([1], 350)])) == [
    Share { fields: [1], kg: 675, load_kg: 750, records: [1, 3] },
    Share { fields: [2], kg: 225, load_kg: 250, records: [2] },
  ]
}

test "no kilogram is lost to rounding" {
  expect by_loads(100, loads([([1], 7), ([2], 7), ([3], 7)])).map(share => share.kg) == [34, 33, 33]
}

test "a load from two fields stays theirs jointly" {
  shares = by_loads(90, loads([([1, 2], 20), ([3], 10)]))
  expect shares.map(share => (copy share.fields, share.kg)) == [([1, 2], 60), ([3], 30)]
}

test "one load with no weight joins all of the bin's fields" {
  expect by_loads(90, loads([([1], 20), ([2], none), ([3], 10)]))
    == [Share { fields: [1, 2, 3], kg: 90, load_kg: none, records: [1, 2, 3] }]
}

test "loads that weigh nothing divide nothing" {
  expect by_loads(90, loads([([1], 0), ([2], 0)])).map(share => copy share.fields) == [[1, 2]]
}
