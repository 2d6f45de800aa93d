// How a record is stored: its length as a varint, its bytes, and a CRC-32C. A segment is a run of
// frames, and a bundle is a run of segments, so the same code reads both.
import crc
import cursor { Cursor }

const checksum_size = 4

// A record as it was found. Its bytes can only be had from `record`, which checks them.
pub type Frame { payload: [u8], checksum: u32 }

// The record's number isn't stored, but the checksum covers it. So a sound record that turns up in
// the wrong place counts as damage too.
fn checksum(number: Size, record: [u8]) -> u32 {
  crc.crc32c(crc.crc32c(0, u64(number).le_bytes()), record)
}

pub fn put(edit out: List<u8>, number: Size, record: [u8]) {
  cursor.put_length_prefixed(edit out, record)
  out.put_le32(checksum(number, record))
}

// The number of bytes that `put` adds.
pub fn size_of(record: [u8]) -> Size {
  var varint_size = 1, rest = record.size
  while rest >= 128 {
    varint_size += 1
    rest /= 128
  }

  varint_size + record.size + checksum_size
}

// Returns none if the input ends before the frame does.
pub fn next(edit input: Cursor) -> Frame? {
  payload = input.length_prefixed() catch _ { return none }
  Frame { payload, checksum: input.le32() catch _ { return none } }
}

// Returns none unless the frame is an undamaged copy of the record with this number.
pub fn Frame.record(self, number: Size) -> [u8]? {
  if @checksum == checksum(number, @payload) { @payload } else { none }
}
