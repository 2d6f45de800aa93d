import ./policy { default_policy }

// Sealed segments hold records 0-1 and 2-4, and the open one holds record 5.
fn sample() -> Catalog {
  var catalog = Catalog("bucket", default_policy)
  for count in [2, 3] {
    catalog.add_records(count, 10 * count)
    catalog.seal()
  }

  catalog.add_records(1, 10)
  catalog
}

test "each record is found in its own segment" {
  catalog = sample()
  for number, first in [0, 0, 2, 2, 2, 5] { expect catalog.segment_with(number)?.first == first }
  expect catalog.segment_with(6) is none
  expect catalog.record_count() == 6 and catalog.local_size() == 60
}

test "sealing twice makes no empty segment" {
  var catalog = sample()
  catalog.seal()
  catalog.seal()
  expect catalog.sealed.size == 3
}

expect bytes.try_decode<Catalog>(bytes.encode(sample())) == sample()

fn Catalog.verify_first_segment(edit self) {
  upload = Upload {
    records: @sealed[0],
    fingerprint: 0,
    part_size: 99,
    digests: [[0; 32]],
    stage: :sending([0]),
  }

  @begin_upload(upload)
  @record_stage(:assembled)
  @record_verified(Upload { ..upload, stage: :assembled })
}

test "a bundle takes sealed segments until it's large enough" {
  var catalog = sample()
  for (bundle_size, count) in [(1, 1), (20, 1), (21, 2), (999, 2)] {
    catalog.policy.bundle_size = bundle_size
    expect catalog.segments_to_bundle() == catalog.sealed[..count]
  }
}

test "a verified segment isn't bundled again" {
  var catalog = sample()
  catalog.verify_first_segment()
  expect catalog.verified_end() == 2 and catalog.upload is none
  expect catalog.segments_to_bundle() == catalog.sealed[1..]
}
