import random
import ./samples { Splices, are_whole, draw_lines, frames_of, overwritten, spliced, stored }

fn by_bytes_alone(first: Size, take bytes: List<u8>) -> Contents {
  Contents(first, bytes, :estimate(0, none))
}

test "a sound file gives its records" {
  expect is_sound(7, stored(7, 10)) and not is_sound(8, stored(7, 10))
  expect by_bytes_alone(7, stored(7, 10)).survey == Survey {
    span: Extent { first: 7, end: 10, size: 30 },
    intact: [Range { first: 7, end: 10 }],
    size: 30,
    tail: :whole(0),
  }
}

test "a damaged end is counted by its lengths, or else by its size" {
  sound = stored(0, 5)
  cases: List<(List<u8>, Tail, Size)> = [
    (overwritten(overwritten(sound, 33, 34, '?'), 43, 44, '?'), :whole(2), 2),
    (copy sound[..30 + each(1..10)], :cut_off, 1),
    (overwritten(sound, each(30, 33), 50, 0), :blank, 4),
    (overwritten(sound, 30, 50, 0xff), :garbled, 4),
  ]

  for (bytes, tail, count) in cases {
    survey = by_bytes_alone(0, bytes).survey
    expect survey.span == Extent { first: 0, end: 3, size: 30 }
    expect survey.tail == tail and survey.tail_count() == count
  }
}

type Fill = zeros | noise | cut_short
type Spots = List<(u8, u8, Fill)> where it.size <= 6

test "the records that are found are exactly those whose bytes are as they were" (
  spots: Spots,
  first: u16,
  seed: u32,
) {
  base = Int(first) % 9000
  written = stored(base, base + 24)
  var rng = random.new(seed), damaged = copy written
  for (position, size, fill) in spots {
    if fill is :cut_short { damaged.truncate(position) }
    for at in Int(position)..min(Int(position) + Int(size) % 40 + 1, damaged.size) {
      damaged[at] = if fill is :noise { u8(rng.below(256)) } else { 0 }
    }
  }

  contents = by_bytes_alone(base, damaged)
  for at in 0..25 {
    is_intact = at < 24 and damaged.slice(10 * at, 10 * at + 10) == written[10 * at..10 * at + 10]
    expect contents.survey.intact.any(run => run.first <= base + at < run.end) == is_intact
    expect contents.offset_of(base + at) == if is_intact { 10 * at } else { none }
  }
}

test "a damaged line that holds frames doesn't hide the records after it" {
  var line = copy "skip".bytes, bytes = stored(0, 1)
  for number in 2..5 { frames.put(edit line, number, "fake") }
  frames.put(edit bytes, 1, line)
  bytes[10] = 0
  expect by_bytes_alone(0, bytes + stored(2, 4)).survey.intact
    == [Range { first: 0, end: 1 }, Range { first: 2, end: 4 }]
}

test "two files differ only where both are intact" {
  number = each(100, 255, 256, 599)
  rival = by_bytes_alone(100, stored(100, 700, odd: number))

  whole = by_bytes_alone(0, stored(0, 600))
  expect whole.first_difference(rival) == number and rival.first_difference(whole) == number
  damaged = by_bytes_alone(0, overwritten(stored(0, 600), 10 * number, 10 * number + 3, 0))
  expect damaged.first_difference(rival) is none and rival.first_difference(damaged) is none
}

test "a file's bytes alone give no false record, and every whole one if the last is whole" (
  splices: Splices,
  first: u16,
  seed: u32,
) {
  var rng = random.new(seed)
  written = frames_of(first, draw_lines(24, edit rng))
  damaged = spliced(written.flat_map(each => each), splices, edit rng)

  intact = by_bytes_alone(first, damaged).survey.intact
  expect intact.all(run => first <= run.first and run.end <= Int(first) + 24)
  for at, is_whole in are_whole(written, damaged) {
    is_found = intact.any(run => run.first <= Int(first) + at < run.end)
    if is_found or damaged.ends_with(written[23]) { expect is_found == is_whole }
  }
}

fn found_in(bytes: [u8], expected_end: Size = 0) -> Text {
  runs = Contents(0, copy bytes, :estimate(expected_end, none)).survey.intact
  Selection.of(runs).ranges.map(run => "{run.first}-{run.end - 1}").join(" ")
}

test "a block that was copied twice costs nothing, even between other damage" {
  (count, size) = each((20, 45), (2000, 4096))
  var bytes = stored(0, count)
  (bytes[13], bytes[bytes.size - 13]) = ('?', '?')
  at = 5 * count + each(0, 3)
  expect found_in(bytes[..at] + bytes[at - size..]) == "0-0 2-{count - 3} {count - 1}-{count - 1}"
}

test "the more records were removed, the more it takes to show it" {
  (first, count, is_found) = each(
    (16_000, 1, true),
    (17_000, 1, false),
    (17_000, 2, true),
    (1_000_000, 50, false),
    (1_000_000, 70, true),
  )
  bytes = stored(0, 3) + stored(first, first + count)
  both = "0-2 {first}-{first + count - 1}"
  expect found_in(bytes) == if is_found { both } else { "0-2" }
  expect found_in(bytes, expected_end: first + count) == both
}

test "records that were all edited alike don't pass for others" {
  var bytes = stored(0, 200)
  (position, change) = (each(1..10), each(1, 2, 32, 255))
  for number in 100..200 { bytes[10 * number + position] ^= u8(change) }
  expect found_in(bytes) == "0-99"
}

test "the frames in a damaged last line aren't taken for records that moved" {
  var bytes = stored(0, 3)
  first = each(3, 50)
  frames.put(edit bytes, 3, concat(["skip", stored(first, first + each(1, 2)), "!"]))
  expect not bytes[30..].has('\n')
  match each(0..3) {
    0 => bytes[30] = 0
    1 => bytes[31] = '?'
    else => bytes.truncate(bytes.size - 4)
  }

  expect found_in(bytes, expected_end: each(0, 3)) == "0-2"
}
