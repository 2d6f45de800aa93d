// Records for the tests to store. Each one's frame takes 10 bytes.
import ./catalog { Extent }
import ./frames

pub fn record_for(number: Int) -> Text { "r{(number % 10_000).zero_pad(4)}" }

pub fn first_records(count: Size) -> List<List<u8>> {
  List.filled_by(count, number => record_for(number).into_bytes())
}

pub fn extent(first: Size, end: Size) -> Extent { Extent { first, end, size: 10 * (end - first) } }

// The records' frames. The record `odd` is sound, but another store's.
pub fn stored(first: Size, end: Size, odd: Size? = none) -> List<u8> {
  var out = List<u8>()
  for number in first..end {
    frames.put(edit out, number, if number == odd { "other" } else { record_for(number) })
  }

  out
}

pub fn overwritten(take bytes: List<u8>, from: Size, to: Size, byte: u8) -> List<u8> {
  for at in from..to { bytes[at] = byte }
  bytes
}
