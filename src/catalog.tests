import ./policy { default_policy }

// Sealed segments hold records 0-1 and 2-4, and the open one holds record 5.
fn sample() -> Catalog {
  var catalog = Catalog.new(default_policy)
  for count in [2, 3] {
    catalog.add_records(count, 10 * count)
    catalog.seal()
  }

  catalog.add_records(1, 10)
  catalog
}

test "each record is found in its own segment" {
  catalog = sample()
  for number, first in [0, 0, 2, 2, 2, 5] { expect catalog.segment_with(number)?.first == first }
  expect catalog.segment_with(6) is none
  expect catalog.record_count() == 6 and catalog.local_size() == 60
}

test "sealing twice makes no empty segment" {
  var catalog = sample()
  catalog.seal()
  catalog.seal()
  expect catalog.sealed.size == 3
}

expect bytes.try_decode<Catalog>(bytes.encode(sample())) == sample()
