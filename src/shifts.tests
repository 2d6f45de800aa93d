// Removes bytes from a file or adds some, so that the records after them move.
import random
import server/scenarios { remove_file, write_file }
import ./frames
import ./harness {
  files_in, first_segment, hotcold, lines, output_of, remove_folder, saved, segment_path,
  with_store,
}
import ./samples { stored }
import ./selection { Selection }
import ./survey { Contents }

fn numbered(first: Int, end: Int) -> Text {
  List.filled_by(end - first, at => "line {first + at}\n").join("")
}

test "a missing block costs only the records in it" with scenarios {
  with_store("", () => {
    _ = output_of("append", numbered(0, 10_000))
    _ = output_of("seal")
    (is_cold, has_catalog) = (each(false, true), each(true, false))
    if is_cold { _ = output_of("trim 0") }
    if not has_catalog { remove_file("hot/catalog") }

    path = if is_cold { files_in("cold")[0] } else { first_segment }
    write_file(path, saved(path)[..4096] + saved(path)[8192..])
    (before, after) = if has_catalog {
      ("", "")
    } else {
      ("recovered 0-322\n", "recovered 639-9999\n")
    }

    expect hotcold("recover").stdout == "{before}lost 323-638\n{after}next record 10000\n"

    for command in ["status", "trim 0", "recover"] {
      _ = output_of(command)
      expect output_of("read 0-322 639-") == numbered(0, 323) + numbered(639, 10_000)
    }
  })
}

type Added = zeros | text | noise

// Some bytes are removed, and some others may take their place.
data Splice { position: u16, removed: u8, added: u8, kind: Added }

type Splices = List<Splice> where 1 <= it.size <= 4

fn spliced(take stored: List<u8>, splices: [Splice], edit rng: random.Rng) -> List<u8> {
  for splice in splices {
    at = Int(splice.position) % (stored.size + 1)
    added = List.filled_by(Int(splice.added) % 20, _ => match splice.kind {
      :zeros => u8(0)
      :text => 'x'
      :noise => u8(rng.below(256))
    })

    stored = stored[..at] + added + stored[min(at + Int(splice.removed) % 50, stored.size)..]
  }

  stored
}

// Most are short, so that one splice touches several. Some are empty, and some have longer lengths.
fn draw_lines(count: Size, edit rng: random.Rng) -> List<Text> {
  List.filled_by(count, _ => "y".repeat(if rng.chance(0.05) { 130 } else { rng.below(12) }))
}

fn frames_of(first: Size, lines: [Text]) -> List<List<u8>> {
  var written = List.filled(lines.size, List<u8>())
  for at, line in lines { frames.put(edit written[at], first + at, line) }
  written
}

// Which of the frames the bytes still have. No byte can belong to two.
fn are_whole(written: [List<u8>], damaged: [u8]) -> List<Bool> {
  var is_whole = List<Bool>(), rest = damaged
  for frame in written {
    found = rest.find_bytes(frame)
    is_whole.push(found is not none)
    if found is some(at) { rest = rest[at + frame.size..] }
  }

  is_whole
}

test "a file's bytes alone give no false record, and every whole one if the last is whole" (
  splices: Splices,
  first: u16,
  seed: u32,
) {
  var rng = random.new(seed)
  written = frames_of(first, draw_lines(24, edit rng))
  damaged = spliced(written.flat_map(each => each), splices, edit rng)

  intact = Contents(first, damaged, :estimate(0, none)).survey.intact
  expect intact.all(run => first <= run.first and run.end <= Int(first) + 24)
  for at, is_whole in are_whole(written, damaged) {
    is_found = intact.any(run => run.first <= Int(first) + at < run.end)
    if is_found or damaged.ends_with(written[23]) { expect is_found == is_whole }
  }
}

type Place = open | sealed | cold

test "bytes that are added or removed cost exactly the records that they touched" (
  splices: Splices,
  place: Place,
  has_catalog: Bool,
  block_size: u8,
  seed: u32,
) with scenarios {
  sizes = "--block-size {1 + Int(block_size)}"
  with_store(sizes, () => {
    var rng = random.new(seed)
    lines = draw_lines(16, edit rng)
    _ = output_of("append", lines[..12].map(line => "{line}\n").join(""))
    if place is not :open {
      _ = output_of(if place is :cold { "trim 0" } else { "seal" })
      _ = output_of("append", lines[12..].map(line => "{line}\n").join(""))
    }

    path = if place is :cold { files_in("cold")[0] } else { first_segment }
    damaged = spliced(saved(path), splices, edit rng)
    write_file(path, damaged)
    if not has_catalog { remove_file("hot/catalog") }

    // With its index and its size, a bundle that the catalog has wouldn't be looked at.
    remove_folder("hot/index")
    _ = hotcold("recover {sizes}")

    is_whole = are_whole(frames_of(0, lines), damaged)
    count = if place is :open { 12 } else { 16 }
    for command in ["status", "trim 0"] {
      _ = output_of(command)
      for number, line in lines[..count] {
        result = hotcold("read {number}")
        if number >= 12 or is_whole[number] {
          expect result.stdout == "{line}\n"
        } else {
          expect result.stdout == "" and result.stderr.contains("record {number} is lost")
        }
      }
    }
  })
}

fn found_in(bytes: [u8], expected_end: Size = 0) -> Text {
  runs = Contents(0, copy bytes, :estimate(expected_end, none)).survey.intact
  Selection.of(runs).ranges.map(run => "{run.first}-{run.end - 1}").join(" ")
}

test "a block that was copied twice costs nothing, even between other damage" {
  (count, size) = each((20, 45), (2000, 4096))
  var bytes = stored(0, count)
  (bytes[13], bytes[bytes.size - 13]) = ('?', '?')
  at = 5 * count + each(0, 3)
  expect found_in(bytes[..at] + bytes[at - size..]) == "0-0 2-{count - 3} {count - 1}-{count - 1}"
}

test "the more records were removed, the more it takes to show it" {
  (first, count, is_found) = each(
    (16_000, 1, true),
    (17_000, 1, false),
    (17_000, 2, true),
    (1_000_000, 50, false),
    (1_000_000, 70, true),
  )
  bytes = stored(0, 3) + stored(first, first + count)
  both = "0-2 {first}-{first + count - 1}"
  expect found_in(bytes) == if is_found { both } else { "0-2" }
  expect found_in(bytes, expected_end: first + count) == both
}

test "records that were all edited alike don't pass for others" {
  var bytes = stored(0, 200)
  (position, change) = (each(1..10), each(1, 2, 32, 255))
  for number in 100..200 { bytes[10 * number + position] ^= u8(change) }
  expect found_in(bytes) == "0-99"
}

test "the frames in a damaged last line aren't taken for records that moved" {
  var bytes = stored(0, 3)
  first = each(3, 50)
  frames.put(edit bytes, 3, concat(["skip", stored(first, first + each(1, 2)), "!"]))
  expect not bytes[30..].has('\n')
  match each(0..3) {
    0 => bytes[30] = 0
    1 => bytes[31] = '?'
    else => bytes.truncate(bytes.size - 4)
  }

  expect found_in(bytes, expected_end: each(0, 3)) == "0-2"
}

test "a stray block isn't taken for records that moved, if they'd be past the next file or the count"
    with scenarios {
  with_store("--segment-size 100", () => {
    _ = output_of("append", lines(0, 39))
    write_file(first_segment, stored(0, 7) + stored(33, 36))
    write_file(segment_path(30), stored(30, 37) + stored(50, 53))
    expect hotcold("recover").stdout == "lost 7-9\nlost 37-39\nnext record 40\n"
    expect output_of("read 0-6 10-36") == lines(0, 6) + lines(10, 36)
  })
}
