import io
import system { FakeDisk, FakeLog }
import ./cold { Cold }
import ./cold_folder { ColdFolder, Faults }
import ./delivery { Output }
import ./harness { IgnoredReceipts, first_segment, segment_file }
import ./offload
import ./policy { Policy, default_policy }
import ./samples { first_records, record_for }
import ./space
import ./writer { Receipts }

fn object() -> Text { "cold/{io.list_names("cold")[0]}" }

type CheckedOutput {}

CheckedOutput is Output {
  fn record(self, number: Size, bytes: [u8]) { expect bytes == record_for(number).bytes }

  fn flush(self) {}
}

with Fs, Disk, FileInfo, FileControl = FakeDisk.new(), Cold = ColdFolder("cold", Faults {}, 1)
with Receipts = IgnoredReceipts {}
with Output = CheckedOutput {}, Log = FakeLog.new()

// Records 0-19 are in a bundle, in blocks of two, and 20-24 are in the open segment. A request
// costs as much as two blocks.
fn new_store() -> HotFolder {
  hot = HotFolder("hot", "cold")
  prices = Prices { request: 40, byte: 1 }
  policy = Policy { ..default_policy, segment_size: 100, block_size: 20, prices }
  hot.create(Catalog("cold", policy), () => cold_folder.make_bucket("cold"))
  writer.append(hot, first_records(25))
  _ = offload.upload_bundle(hot, :every_segment)
  hot
}

fn cold_store() -> HotFolder {
  hot = new_store()
  space.make_room(hot, 200)
  hot
}

fn delivered() -> List<Size> { Output.record.calls.map(call => call.args.number) }

fn expect_read(hot: HotFolder, numbers: [Size]) {
  read_records(hot, numbers.map(number => Range { first: number, end: number + 1 }))
  expect delivered() == numbers
}

// The offset and size of each, after the one that read the upload back.
fn fetches() -> List<(Size, Size)> {
  Cold.fetch.calls[1..].map(call => (call.args.offset, call.args.size))
}

test "a local copy is preferred" {
  expect_read(new_store(), [0, 19, 24])
  expect fetches().is_empty()
}

test "only the needed blocks are fetched, with the gaps that are cheaper than a request" {
  expect_read(cold_store(), [1, 7, 11, 19, 20])
  expect fetches() == [(0, 20), (60, 60), (180, 20)]
}

test "the part of a bundle that's still local isn't fetched" {
  hot = new_store()
  if each(true, false) { space.make_room(hot, 1) } else { io.remove(segment_file(0)) }

  expect_read(hot, [9, 10, 11])
  expect fetches() == [(80, 20)]
}

test "the cold copy stands in for a local one that's damaged or unreadable" {
  hot = new_store()
  if each(true, false) { Fs.files[first_segment][53] ^= 1 } else { Fs.denied = [first_segment] }
  expect_read(hot, [4, 5, 6, 10])
  expect fetches() == [(40, 40)]
}

test "after damage on the way, the read goes on from the record that's due" {
  hot = cold_store()
  var damaged = copy Fs.files[object()][..60]
  is_cut_short = each(false, true)
  if is_cut_short { damaged.truncate(33) } else { damaged[33] ^= 1 }
  Cold.fetch.answer_next(:ok(damaged))
  expect_read(hot, [0, 1, 2, 3, 4, 5])
  if is_cut_short {
    expect fetches() == [(0, 60), (20, 20), (40, 20)]
  } else {
    expect fetches() == [(0, 60), (20, 20)]
  }
}

test "damage in cold storage stops only the reads that need that record" {
  hot = cold_store()
  Fs.files[object()][33] ^= 1
  expect_read(hot, [0, 4])
  expect read_records(hot, [Range { first: 1, end: 9 }]) fails Failure(:damaged_record(3))
  expect delivered() == [0, 4, 1, 2]
}

test "a damaged record doesn't have the rest of its bundle paid for again and again" {
  hot = cold_store()
  Fs.files[object()][13] ^= 1
  expect read_records(hot, [Range { first: 0, end: 20 }]) fails Failure(:damaged_record(1))
  expect fetches()[0] == (0, 200) and fetches()[1..] == List.filled(10, (Size(0), Size(20)))
}

type ColdNumber = Size where it < 20

test "damage adds nothing to a bill but its own block" (asked: Set<ColdNumber>, position: u8) {
  hot = cold_store()
  ranges = asked.map(number => Range { first: number, end: number + 1 })
  read_records(hot, ranges)
  undamaged = fetches()

  at = Int(position) % 200
  Fs.files[object()][at] ^= 1
  read_records(hot, ranges) catch Failure(:damaged_record(number)) { expect number / 2 == at / 20 }

  // The read may stop early, but only the damaged block is ever asked for a second time.
  others = fetches()[undamaged.size..].filter(fetch => fetch != (Size(at / 20 * 20), Size(20)))
  expect others.all(fetch => undamaged.has(fetch)) and Set.of(others).size == others.size
}

test "without its index, a bundle is fetched whole" {
  hot = cold_store()
  index: Path = "hot/index/00000000000000000"
  if each(true, false) { io.remove(index) } else { io.save(index, "nonsense") }
  expect_read(hot, [7])
  expect fetches() == [(0, 200)]
}

test "an index that can't be read counts as damaged" {
  hot = cold_store()
  Fs.denied = ["hot/index/00000000000000000"]
  expect_read(hot, [7])
  expect fetches() == [(0, 200)]
}

test "a verified record is read whatever has happened to its segment and its index" {
  hot = new_store()
  for folder in ["segments", "index"] {
    file = "hot/{folder}/00000000000000000"
    path: Path = "hot/{folder}/00000000000000000"
    match each(0..6) {
      0 => {}
      1 => io.remove(path)
      2 => Fs.files[file].truncate(9)
      3 => Fs.files[file][3] ^= 1
      4 => Fs.denied.push(file)
      else => {
        io.remove(path)
        io.make_folders(path)
      }
    }
  }

  expect_read(hot, [0, 7, 19])
}

test "a missing segment isn't taken for an empty record" {
  number = 3_753_373_677  // An empty record with this number is stored as five zeros.
  var catalog = Catalog("cold", default_policy)
  catalog.add_records(number, 10 * number)
  catalog.seal()
  catalog.add_records(1, 10)
  hot = HotFolder("hot", "cold")
  hot.create(catalog, () => {})
  expect read_records(hot, [Range { first: number, end: number + 1 }]) fails Failure(
    :damaged_record(_)
  )
}
