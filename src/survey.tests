import random
import ./samples { overwritten, stored }

fn by_bytes_alone(first: Size, take bytes: List<u8>) -> Contents {
  Contents(first, bytes, :estimate(0, none))
}

test "a sound file gives its records" {
  expect is_sound(7, stored(7, 10)) and not is_sound(8, stored(7, 10))
  expect by_bytes_alone(7, stored(7, 10)).survey == Survey {
    span: Extent { first: 7, end: 10, size: 30 },
    intact: [Range { first: 7, end: 10 }],
    size: 30,
    tail: :whole(0),
  }
}

test "a damaged end is counted by its lengths, or else by its size" {
  sound = stored(0, 5)
  cases: List<(List<u8>, Tail, Size)> = [
    (overwritten(overwritten(sound, 33, 34, '?'), 43, 44, '?'), :whole(2), 2),
    (copy sound[..30 + each(1..10)], :cut_off, 1),
    (overwritten(sound, each(30, 33), 50, 0), :blank, 4),
    (overwritten(sound, 30, 50, 0xff), :garbled, 4),
  ]

  for (bytes, tail, count) in cases {
    survey = by_bytes_alone(0, bytes).survey
    expect survey.span == Extent { first: 0, end: 3, size: 30 }
    expect survey.tail == tail and survey.tail_count() == count
  }
}

type Fill = zeros | noise | cut_short
type Spots = List<(u8, u8, Fill)> where it.size <= 6

test "the records that are found are exactly those whose bytes are as they were" (
  spots: Spots,
  first: u16,
  seed: u32,
) {
  base = Int(first) % 9000
  written = stored(base, base + 24)
  var rng = random.new(seed), damaged = copy written
  for (position, size, fill) in spots {
    if fill is :cut_short { damaged.truncate(position) }
    for at in Int(position)..min(Int(position) + Int(size) % 40 + 1, damaged.size) {
      damaged[at] = if fill is :noise { u8(rng.below(256)) } else { 0 }
    }
  }

  contents = by_bytes_alone(base, damaged)
  for at in 0..25 {
    is_intact = at < 24 and damaged.slice(10 * at, 10 * at + 10) == written[10 * at..10 * at + 10]
    expect contents.survey.intact.any(run => run.first <= base + at < run.end) == is_intact
    expect contents.offset_of(base + at) == if is_intact { 10 * at } else { none }
  }
}

test "a damaged line that holds frames doesn't hide the records after it" {
  var line = copy "skip".bytes, bytes = stored(0, 1)
  for number in 2..5 { frames.put(edit line, number, "fake") }
  frames.put(edit bytes, 1, line)
  bytes[10] = 0
  expect by_bytes_alone(0, bytes + stored(2, 4)).survey.intact
    == [Range { first: 0, end: 1 }, Range { first: 2, end: 4 }]
}

test "two files differ only where both are intact" {
  number = each(100, 255, 256, 599)
  rival = by_bytes_alone(100, stored(100, 700, odd: number))

  whole = by_bytes_alone(0, stored(0, 600))
  expect whole.first_difference(rival) == number and rival.first_difference(whole) == number
  damaged = by_bytes_alone(0, overwritten(stored(0, 600), 10 * number, 10 * number + 3, 0))
  expect damaged.first_difference(rival) is none and rival.first_difference(damaged) is none
}
