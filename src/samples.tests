// Records for the tests to store, and ways to damage their bytes.
import random
import ./catalog { Extent }
import ./frames

// Its frame takes 10 bytes.
pub fn record_for(number: Int) -> Text { "r{(number % 10_000).zero_pad(4)}" }

pub fn first_records(count: Size) -> List<List<u8>> {
  List.filled_by(count, number => record_for(number).into_bytes())
}

pub fn extent(first: Size, end: Size) -> Extent { Extent { first, end, size: 10 * (end - first) } }

// The records' frames. The record `odd` is sound, but another store's.
pub fn stored(first: Size, end: Size, odd: Size? = none) -> List<u8> {
  var out = List<u8>()
  for number in first..end {
    frames.put(edit out, number, if number == odd { "other" } else { record_for(number) })
  }

  out
}

pub fn overwritten(take bytes: List<u8>, from: Size, to: Size, byte: u8) -> List<u8> {
  for at in from..to { bytes[at] = byte }
  bytes
}

pub type Added = zeros | text | noise

// Some bytes are removed, and some others may take their place.
pub data Splice { position: u16, removed: u8, added: u8, kind: Added }

pub type Splices = List<Splice> where 1 <= it.size <= 4

pub fn spliced(take stored: List<u8>, splices: [Splice], edit rng: random.Rng) -> List<u8> {
  for splice in splices {
    at = Int(splice.position) % (stored.size + 1)
    added = List.filled_by(Int(splice.added) % 20, _ => match splice.kind {
      :zeros => u8(0)
      :text => 'x'
      :noise => u8(rng.below(256))
    })

    stored = stored[..at] + added + stored[min(at + Int(splice.removed) % 50, stored.size)..]
  }

  stored
}

// Most are short, so that one splice touches several. Some are empty, and some have longer lengths.
pub fn draw_lines(count: Size, edit rng: random.Rng) -> List<Text> {
  List.filled_by(count, _ => "y".repeat(if rng.chance(0.05) { 130 } else { rng.below(12) }))
}

pub fn frames_of(first: Size, lines: [Text]) -> List<List<u8>> {
  var written = List.filled(lines.size, List<u8>())
  for at, line in lines { frames.put(edit written[at], first + at, line) }
  written
}

// Which of the frames the bytes still have. No byte can belong to two.
pub fn are_whole(written: [List<u8>], damaged: [u8]) -> List<Bool> {
  var is_whole = List<Bool>(), rest = damaged
  for frame in written {
    found = rest.find_bytes(frame)
    is_whole.push(found is not none)
    if found is some(at) { rest = rest[at + frame.size..] }
  }

  is_whole
}
