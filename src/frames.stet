// How a record is stored: its length as a varint, its bytes, and a CRC-32C. A segment is a run of
// frames, and a bundle is a run of segments, so the same code reads both.
import crc
import cursor { Cursor }
import leb128
import ./crc_rewind { Rewinder, rewind }

const checksum_size = 4

// A record as it was found. Its bytes can only be had from `record`, which checks them.
pub type Frame { payload: [u8], checksum: u32 }

// The record's number isn't stored, but the checksum covers it. So a sound record that turns up in
// the wrong place counts as damage too.
fn checksum(number: Size, record: [u8]) -> u32 {
  crc.crc32c(crc.crc32c(0, u64(number).le_bytes()), record)
}

// The format, as the claims see it.
pub spec fn checksum_of(number: Int, record: [u8]) -> u32 {
  crc.crc32c_of(crc.crc32c_of(0, u64.wrap(number).le_bytes()), record)
}

pub spec fn frame_of(number: Int, record: [u8]) -> [u8] {
  leb128.encoding(record.size) + record + checksum_of(number, record).le_bytes()
}

// The frames of these records, numbered from `first`.
pub spec fn frames_of(first: Int, records: [List<u8>]) -> [u8] {
  record = records.first() else return []
  frame_of(first, record) + frames_of(first + 1, records[1..])
}

// `stored` has these bytes, and just after them their checksum as the record with this number.
pub spec fn holds_record(stored: [u8], number: Size, record: [u8]) -> Bool {
  any at in 0..stored.size { has_at(stored, at, record, checksum_of(number, record)) }
}

pub spec fn has_at(stored: [u8], at: Int, payload: [u8], crc_value: u32) -> Bool {
  0 <= at
    and at + payload.size + 4 <= stored.size
    and stored[at..at + payload.size] == payload
    and little_endian(stored[at + payload.size..at + payload.size + 4]) == crc_value
}

pub fn put(edit out: List<u8>, number: Size, record: [u8]) {
  claim out == old out + frame_of(number, record)

  cursor.put_length_prefixed(edit out, record)
  out.put_le32(checksum(number, record))
}

// The number of bytes that `put` adds.
pub fn size_of(record: [u8]) -> Size {
  var varint_size = 1, rest = record.size
  while rest >= 128 {
    varint_size += 1
    rest /= 128
  }

  varint_size + record.size + checksum_size
}

pub fn Frame.size(self) -> Size { size_of(@payload) }

// Whether the bytes are this record's frame by their length, or else by their checksum.
pub fn is_one_frame(bytes: [u8], number: Size) -> Bool {
  var input = cursor.new(bytes)
  if next(edit input) is not none and input.is_at_end() { return true }
  end = bytes.size - checksum_size
  for start in 1..=end {
    payload = bytes[start..end]
    if size_of(payload) <= bytes.size { return bytes.le32(end) == checksum(number, payload) }
  }

  false
}

pub spec fn Frame.ends_at(self, stored: [u8], end: Int) -> Bool {
  has_at(stored, end - 4 - @payload.size, @payload, @checksum)
}

pub spec fn Frame.is_copy_of(self, number: Size, record: [u8]) -> Bool {
  @payload == record and @checksum == checksum_of(number, record)
}

// Returns none if the input ends before the frame does.
pub fn next(edit input: Cursor) -> Frame? {
  claim if result is some(frame) {
    used = old input.rest.size - input.rest.size
    used > 0 and input.rest == (old input.rest)[used..] and frame.ends_at(old input.rest, used)
  }

  // What `put` wrote reads back.
  claim every number: Size {
    every record: List<u8> {
      if frame_of(number, record).is_prefix_of(old input.rest) {
        result is some(frame)
          and frame.is_copy_of(number, record)
          and old input.rest == frame_of(number, record) + input.rest
      }
    }
  }

  payload = input.length_prefixed() catch _ { return none }
  Frame { payload, checksum: input.le32() catch _ { return none } }
}

// Returns none unless the frame is an undamaged copy of the record with this number.
pub fn Frame.record(self, number: Size) -> [u8]? {
  claim if result is some(record) { @is_copy_of(number, record) }
  claim every record: List<u8> {
    if @is_copy_of(number, record) { result == record }
  }

  if @checksum == checksum(number, @payload) { @payload } else { none }
}

// Returns the number in `first..end` under which the frame is sound, if there's one. The frame ends
// at `offset` in the rewinder's bytes. Any bytes at all are sound under one number in 2^32.
pub fn Frame.number(self, rewinder: Rewinder, offset: Size, first: Size, end: Size) -> Size? {
  payload_end = offset - checksum_size
  of_number = rewinder.start_of(payload_end - @payload.size, payload_end, @checksum)
  for high in first >> 32..=end >> 32 {
    number = (high << 32) + Int(rewind(of_number ^ checksum(high << 32, []), 8))
    if first <= number < end { return number }
  }

  none
}

// Lemmas for the claims of the reader and the writer.

pub proof fn sound_frame_is_held(frame: Frame, stored: [u8], end: Int, number: Size, record: [u8]) {
  require frame.ends_at(stored, end), frame.is_copy_of(number, record)
  claim holds_record(stored, number, record)
}

pub proof fn one_more_frame(first: Int, records: [List<u8>]) {
  require records.size > 0
  claim frames_of(first, records)
    == frames_of(first, records[..records.size - 1])
      + frame_of(first + records.size - 1, records[records.size - 1])
}
