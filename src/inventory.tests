import io
import system { FakeDisk }
import ./cold { Cold }
import ./cold_folder { ColdFolder, Faults }
import ./frames
import ./harness { segment_file }
import ./policy { default_policy }
import ./samples { overwritten, stored }

with Fs, Disk, FileInfo, FileControl = FakeDisk.new(), Cold = ColdFolder("cold", Faults {}, 1)

fn put(path: Path, contents: [u8]) {
  for folder in ["segments", "index", "recovery"] { io.make_folders("hot/{folder}") }
  io.make_folders("cold")
  io.save(path, contents)
}

fn put_segment(first: Size, contents: [u8]) { put(segment_file(first), contents) }

fn put_bundle(first: Size, contents: [u8]) {
  put("cold/{first.zero_pad(17)}-00000000000000ff", contents)
}

// The records of the segments, and of the bundles.
fn take_stock() -> (List<Text>, List<Text>) {
  (hot, was) = (HotFolder("hot", "cold"), Catalog("cold", default_policy))
  var inventory = Inventory(hot, was, "cold", count: none)
  segments = inventory.survey_segments().filter(each => not each.intact.is_empty())
  bundles = inventory.survey_bundles()
  (segments.map(each => "{each.span}"), bundles.map(each => "{each.survey.span}"))
}

test "a bundle is fetched once, even by a second run" {
  put_bundle(0, stored(0, 4))
  put_bundle(4, stored(4, 6))
  put_segment(2, stored(2, 4))
  for _ in 0..2 { expect take_stock() == (["2-3"], ["0-3", "4-5"]) }
  expect Cold.fetch.calls.size == 2
}

test "a note doesn't vouch for a file that has come or changed since" {
  put_bundle(2, stored(2, 6))
  put_segment(4, stored(4, 6))
  _ = take_stock()
  match each(0..3) {
    0 => put_segment(4, stored(4, 6, odd: 4))
    1 => put_bundle(0, stored(0, 5, odd: 4))
    else => put_bundle(2, stored(2, 7, odd: 4))
  }

  expect take_stock() fails Failure(:copies_differ(4, _, _))
}

test "segments that overlap are compared, and share out their records" {
  put_segment(0, stored(0, 6))
  put_segment(1, stored(1, 3))
  put_segment(4, stored(4, 8))
  expect take_stock().0 == ["0-3", "4-7"]

  put_segment(4, stored(4, 8, odd: 5))
  expect take_stock() fails Failure(:copies_differ(5, _, _))
  put_segment(4, overwritten(stored(4, 8), 15, 16, '?'))
  expect take_stock() fails Failure(:tangled_segments(4, _, _))
}

test "an index that survives is kept if it's finer, unless it's another bundle's" {
  put_bundle(0, stored(0, 4))
  (size, block_count) = each((20, 2), (21, 1))
  var other = List<u8>(), index = Index(0)
  for number, length in [size - 15, 5, 25 - size, 5] {
    frames.put(edit other, number, "x".repeat(length))
  }

  hot = HotFolder("hot", "cold")
  records = Extent { first: 0, end: 4, size: 40 }
  expect index.add_segment(records, other, 20)
  hot.save_index(records, index)
  _ = take_stock()
  expect load_note(hot, "00000000000000000-00000000000000ff")?.blocks.size == block_count
}
