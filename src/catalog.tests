import ./policy { default_policy }
import ./samples { extent }
import ./status

// Sealed segments hold records 0-1 and 2-4, and the open one holds record 5.
fn sample() -> Catalog {
  var catalog = Catalog("bucket", default_policy)
  for count in [2, 3] {
    catalog.add_records(count, 10 * count)
    catalog.seal()
  }

  catalog.add_records(1, 10)
  catalog
}

test "each record is found in its own segment" {
  catalog = sample()
  for number, first in [0, 0, 2, 2, 2, 5] { expect catalog.segment_with(number)?.first == first }
  expect catalog.segment_with(6) is none
  expect catalog.record_count() == 6 and catalog.local_size() == 60
}

test "sealing twice makes no empty segment" {
  var catalog = sample()
  catalog.seal()
  catalog.seal()
  expect catalog.sealed.size == 3
}

expect bytes.try_decode<Catalog>(bytes.encode(sample())) == sample()

fn Catalog.verify_first_segment(edit self) {
  upload = Upload {
    records: @sealed[0],
    fingerprint: 0,
    part_size: 99,
    digests: [[0; 32]],
    stage: :sending([0]),
  }

  @begin_upload(upload)
  @record_stage(:assembled)
  @record_verified(Upload { ..upload, stage: :assembled })
}

test "a bundle takes sealed segments until it's large enough" {
  var catalog = sample()
  for (bundle_size, count) in [(1, 1), (20, 1), (21, 2), (999, 2)] {
    catalog.policy.bundle_size = bundle_size
    expect catalog.segments_to_bundle(catalog.record_count()) == catalog.sealed[..count]
  }
}

test "a verified segment isn't bundled again" {
  var catalog = sample()
  catalog.verify_first_segment()
  expect catalog.verified_end() == 2 and catalog.upload is none
  expect catalog.segments_to_bundle(catalog.record_count()) == catalog.sealed[1..]
}

fn bundle(first: Size, end: Size) -> Bundle {
  Bundle { records: extent(first, end), fingerprint: u64(end) }
}

// Records 4-5 and 10 are lost. A spare has record 1 intact, and another has 11-12.
fn layout_with_gaps() -> Layout {
  Layout {
    bundles: [bundle(0, 4), bundle(6, 8)],
    spares: [
      Stretch { first: 1, end: 2, bundle: bundle(0, 2) },
      Stretch { first: 11, end: 13, bundle: bundle(11, 13) },
    ],
    sealed: [extent(6, 8), extent(8, 10), extent(13, 15)],
    open: extent(15, 16),
    lost: [Range { first: 4, end: 6 }, Range { first: 10, end: 11 }],
    damaged: [],
    unchecked_end: 0,
  }
}

fn with_gaps() -> Catalog {
  Catalog("bucket", default_policy).rebuilt(layout_with_gaps())
}

expect bytes.try_decode<Catalog>(bytes.encode(with_gaps())) == with_gaps()

test "a record is read from a spare where there's one, and from no bundle in a gap" {
  catalog = with_gaps()
  expect catalog.cold_copy(0) == Stretch { first: 0, end: 1, bundle: bundle(0, 4) }
  expect catalog.cold_copy(1)?.bundle == bundle(0, 2)
  expect catalog.cold_copy(2) == Stretch { first: 0, end: 4, bundle: bundle(0, 4) }
  expect catalog.cold_copy(each(4, 5, 8, 10, 13)) is none
  expect catalog.segment_with(11) is none and catalog.next_local(11) == 13
}

test "a bundle is in doubt if it's damaged or partly used, and unchecked if it's from before" {
  catalog = with_gaps()
  expect catalog.condition_of(each(bundle(0, 4), bundle(0, 2))) == :doubtful
  expect catalog.condition_of(bundle(6, 8)) == :intact

  (layout, condition) = each(
    (Layout { ..layout_with_gaps(), damaged: [bundle(6, 8)] }, Condition.doubtful),
    (Layout { ..layout_with_gaps(), lost: [Range { first: 7, end: 8 }] }, Condition.doubtful),
    (Layout { ..layout_with_gaps(), unchecked_end: 8 }, Condition.unchecked),
  )

  expect catalog.rebuilt(layout).condition_of(bundle(6, 8)) == condition
  expect catalog.rebuilt(layout).condition_of(bundle(11, 13)) == :intact
}

test "a bundle stops at a gap" {
  expect with_gaps().segments_to_bundle(with_gaps().record_count()) == [extent(8, 10)]
}

test "status shows the gaps" {
  expect status.report(with_gaps()).starts_with("""
    records    16
    dropped    0-3, in cold storage only
    lost       4-5, no intact copy
    verified   6-7, in both places
    sealed     8-9, local only
    lost       10-10, no intact copy
    dropped    11-12, in cold storage only
    sealed     13-14, local only
    open       15-15, local only
    local      70 B in 4 segments
    cold       100 B in 4 bundles
    """)
}
