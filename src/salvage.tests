// Draws records and damage. Whatever happens to a record's neighbors, it reads if its own bytes
// are as they were written, and not otherwise.
import io
import random
import system { FakeDisk }
import ./catalog { Catalog }
import ./cold { Cold }
import ./cold_folder { ColdFolder, Faults }
import ./delivery { Output }
import ./failure { Failure }
import ./frames
import ./harness { IgnoredReceipts, first_segment }
import ./hot { HotFolder }
import ./offload
import ./policy { Policy, default_policy }
import ./reader
import ./samples { first_records }
import ./selection { Range }
import ./space
import ./writer { Receipts }

type KeptOutput { records: List<List<u8>> = [] }

KeptOutput is Output {
  fn record(edit self, _number: Size, bytes: [u8]) { @records.push(copy bytes) }

  fn flush(self) {}
}

with Fs, Disk, FileInfo, FileControl = FakeDisk.new(), Cold = ColdFolder("cold", Faults {}, 1)
with Receipts = IgnoredReceipts {}

// Returns the records that the read gave, and the one that it stopped at.
fn read_range(hot: HotFolder, first: Size, end: Size) -> (List<List<u8>>, Size?) {
  var output = KeptOutput {}
  with Output = edit output {
    reader.read_records(hot, [Range { first, end }])
  } catch Failure(:damaged_record(number)) {
    return (output.records, number)
  }

  (output.records, none)
}

type Place = local | uploaded_with_damage | cold

// Stores the records, and leaves one copy of them, which `harm` has changed. Returns which of them
// still have their bytes.
fn store_damaged(
  hot: HotFolder,
  records: [List<u8>],
  place: Place,
  block_size: Int,
  harm: fn(edit List<u8>),
) -> List<Bool> {
  policy = Policy { ..default_policy, block_size }
  hot.create(Catalog("cold", policy), () => cold_folder.make_bucket("cold"))
  writer.append(hot, records)
  hot.seal()
  written = copy Fs.files[first_segment]
  var damaged = copy written
  harm(edit damaged)

  if place is not :cold { Fs.files[first_segment] = damaged }
  if place is not :local {
    _ = offload.upload_bundle(hot, :every_segment, accepts_damage: true)
    space.make_room(hot, 1)
  }

  if place is :cold { Fs.files["cold/{io.list_names("cold")[0]}"] = damaged }
  var is_intact = List<Bool>(), start = 0
  for record in records {
    end = start + frames.size_of(record)
    is_intact.push(damaged.slice(start, end) == written[start..end])
    start = end
  }

  is_intact
}

// From each record, a read goes on up to the next that's damaged, and stops there.
fn expect_only_damage_lost(hot: HotFolder, records: [List<u8>], is_intact: [Bool]) {
  for first in 0..records.size {
    stop = is_intact[first..].find(false).map(count => Size(first + count))
    expect read_range(hot, first, records.size)
      == (copy records[first..stop else records.size], stop)
  }
}

type Fill = zeros | byte(u8) | noise | flipped_bit | cut_short
data Spot { position: u16, size: u8, fill: Fill }

fn damage(edit stored: List<u8>, spot: Spot, edit rng: random.Rng) {
  if stored.is_empty() { return }
  start = Int(spot.position) % stored.size
  for at in start..min(start + Int(spot.size) % 40 + 1, stored.size) {
    match spot.fill {
      :zeros => stored[at] = 0
      :byte(value) => stored[at] = value
      :noise => stored[at] = u8(rng.below(256))
      :flipped_bit => if at == start { stored[at] ^= u8(1 << (spot.size % 8)) }
      :cut_short => {}
    }
  }

  if spot.fill is :cut_short { stored.truncate(start) }
}

// Most are short, so that one spot touches several. Some are empty, and some have longer lengths.
fn draw_line(edit rng: random.Rng) -> List<u8> {
  size = if rng.chance(0.1) { 120 + rng.below(20) } else { rng.below(12) }
  List.filled_by(size, _ => u8(rng.below(256))).filter(byte => byte != '\n')
}

type Spots = List<Spot> where 1 <= it.size <= 8

test "damage costs exactly the records that it touched" (
  spots: Spots,
  place: Place,
  block_size: u8,
  seed: u32,
) {
  var rng = random.new(seed)
  records = List.filled_by(24, _ => draw_line(edit rng))
  hot = HotFolder("hot", "cold")
  is_intact = store_damaged(hot, records, place, 1 + Int(block_size), (edit stored) => {
    for spot in spots { damage(edit stored, spot, edit rng) }
  })

  expect_only_damage_lost(hot, records, is_intact)
}

type Number = Size where it < 8

test "with two copies, a record is lost only if it's damaged in both" (
  local: Set<Number>,
  remote: Set<Number>,
  block_size: u8,
) {
  records = first_records(8)
  hot = HotFolder("hot", "cold")
  _ = store_damaged(hot, records, :local, 1 + Int(block_size) % 50, (edit _stored) => {})
  _ = offload.upload_bundle(hot, :every_segment)
  for number in local { Fs.files[first_segment][10 * number] = 0 }
  for number in remote { Fs.files["cold/{io.list_names("cold")[0]}"][10 * number] = 0 }

  is_intact = List.filled_by(8, number => not (local.has(number) and remote.has(number)))
  expect_only_damage_lost(hot, records, is_intact)
}

// Eight lines. If the length of line `host` is zeroed, it leads to frames that the line holds.
fn lines_with_frames(host: Number, first: Number, count: Number) -> List<List<u8>> {
  var records: List<List<u8>> = List.filled_by(8, number => "real {number}".into_bytes())
  records[host] = copy "skip".bytes
  for number in first..=first + count { frames.put(edit records[host], number, "fake") }
  expect not records[host].has('\n')
  records
}

fn offset_of(records: [List<u8>], number: Size) -> Int {
  records[..number].sum(record => frames.size_of(record))
}

test "a damaged line that holds frames costs no other record, and passes for none" (
  host: Number,
  first: Number,
  count: Number,
  place: Place,
) {
  records = lines_with_frames(host, first, count)
  hot = HotFolder("hot", "cold")
  is_intact = store_damaged(hot, records, place, 30, (edit stored) => {
    stored[offset_of(records, host)] = 0
  })

  expect_only_damage_lost(hot, records, is_intact)
}

fn expect_no_impostor(records: [List<u8>], damaged: [Number], place: Place) {
  hot = HotFolder("hot", "cold")
  is_intact = store_damaged(hot, records, place, 30, (edit stored) => {
    for number in damaged { stored[offset_of(records, number)] = 0 }
  })

  for number, record in records {
    (given, _) = read_range(hot, number, number + 1)
    if is_intact[number] { expect given.is_empty() or given == [record] }
  }
}

test "with more damage, such a line still never takes an intact record's place" (
  host: Number,
  first: Number,
  count: Number,
  others: List<Number>,
  place: Place,
) {
  expect_no_impostor(lines_with_frames(host, first, count), [host] + others, place)
}

test "an index doesn't begin a block inside such a line" {
  expect_no_impostor(lines_with_frames(0, 0, 3), [0, 1, 2, 4], :uploaded_with_damage)
}

// Those of the records, each asked for alone, that read as they should. The others have to fail.
fn readable(hot: HotFolder, records: [List<u8>], numbers: [Size]) -> List<Size> {
  numbers.filter(number => {
    (given, stop) = read_range(hot, number, number + 1)
    expect given == [records[number]] or stop == number
    stop is none
  })
}

test "a stray copy of other records costs only those that it fell on" {
  records = first_records(1000)
  hot = HotFolder("hot", "cold")
  (from, to) = each((3000, 2000), (2000, 3000))
  _ = store_damaged(hot, records, :local, 1, (edit stored) => {
    for at in 0..500 { stored[to + at] = stored[from + at] }
    (stored[100], stored[9000]) = (0, 0)
  })

  around: List<Size> = [11, to / 10 - 1, to / 10 + 50, from / 10, 899, 901]
  expect readable(hot, records, around + [10, to / 10, 900]) == around
}

test "a lone record is read between zeros, but between noise only if there's little" {
  records = first_records(4001)
  hot = HotFolder("hot", "cold")
  (fill, size, is_read) =
    each((Fill.zeros, 19_000, true), (Fill.noise, 4096, true), (Fill.noise, 19_000, false))
  var rng = random.new(1)
  _ = store_damaged(hot, records, :local, 1, (edit stored) => {
    for start in [20_000 - size, 20_010] {
      for at in start..start + size {
        stored[at] = if fill is :noise { u8(rng.below(256)) } else { 0 }
      }
    }
  })

  expect readable(hot, records, [2000]).is_empty() != is_read
  expect readable(hot, records, [0, 1999, 2001, 4000]) == [0, 4000]
}

test "a frame in a lot of noise is taken for chance, even close to one edge" {
  records = first_records(4000)
  hot = HotFolder("hot", "cold")
  var rng = random.new(1), fluke = List<u8>()
  (number, offset) = each((101, 1010), (3898, 38_980))
  frames.put(edit fluke, number, "fluke")
  _ = store_damaged(hot, records, :local, 1, (edit stored) => {
    for at in 1000..39_000 { stored[at] = u8(rng.below(256)) }
    for at, byte in fluke { stored[offset + at] = byte }
  })

  expect readable(hot, records, [99, number, 3900]) == [99, 3900]
}

test "a chance frame with an earlier number doesn't hide the lone record after it" {
  records = first_records(40)
  hot = HotFolder("hot", "cold")
  var fluke = List<u8>()
  frames.put(edit fluke, 2, "")
  _ = store_damaged(hot, records, :local, 1, (edit stored) => {
    for number in [0, 10, 22] { stored[10 * number] = 0 }
    for at, byte in fluke { stored[200 + at] = byte }
  })

  expect readable(hot, records, [2, 19, 20, 21, 22, 23]) == [2, 19, 21, 23]
}
