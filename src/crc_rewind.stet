// Runs a CRC-32C backwards, to find what it must have started from.
//
// A CRC is a polynomial, and each byte that follows multiplies its starting value by x^8. So that
// can be undone by a multiplication too, however many bytes there are.
import crc

// These have their bits reversed, as in the CRC itself.
const polynomial: u32 = 0x82f6_3b78
const one: u32 = 0x8000_0000

fn multiply(a: u32, b: u32) -> u32 {
  var product: u32 = 0, term = b
  for bit in reverse 0..32 {
    product ^= term * ((a >> bit) & 1)
    term = (term >> 1) ^ (polynomial * (term & 1))
  }

  product
}

fn divide_by_x(value: u32) -> u32 {
  if value >= one { ((value ^ polynomial) << 1) | 1 } else { value << 1 }
}

// `factors[place][digit]` undoes `digit * 256^place` bytes.
const factors: List<List<u32>> = make_factors()

fn make_factors() -> List<List<u32>> {
  var rows = List<List<u32>>(), step = one
  for _ in 0..8 { step = divide_by_x(step) }
  for _ in 0..8 {
    var row: List<u32> = [one]
    for digit in 1..256 { row.push(multiply(row[digit - 1], step)) }
    step = multiply(row[255], step)
    rows.push(row)
  }

  rows
}

// If two CRCs over the same `size` bytes end with this difference, returns the one they began with.
pub fn rewind(difference: u32, size: Size) -> u32 {
  var earlier = difference
  for place, digit in u64(size).le_bytes() {
    if digit != 0 { earlier = multiply(earlier, factors[place][digit]) }
  }

  earlier
}

const stride = 64

// Rewinds a CRC over any stretch of the bytes, in a time that doesn't depend on its length.
pub type Rewinder {
  bytes: [u8],
  checkpoints: List<u32>,  // the CRC of all that comes before each `stride` bytes
}

pub fn Rewinder.new(bytes: [u8]) -> Rewinder {
  var checkpoints: List<u32> = [0]
  for chunk in bytes.chunks(stride) {
    checkpoints.push(crc.crc32c(checkpoints[checkpoints.size - 1], chunk))
  }

  Rewinder { bytes, checkpoints }
}

fn Rewinder.crc_before(self, end: Size) -> u32 {
  crc.crc32c(@checkpoints[end / stride], @bytes[end / stride * stride..end])
}

// Returns the value from which a CRC over the bytes at `from..to` comes to `checksum`.
pub fn Rewinder.start_of(self, from: Size, to: Size, checksum: u32) -> u32 {
  @crc_before(from) ^ rewind(checksum ^ @crc_before(to), to - from)
}

test "a CRC is rewound to its start" (start: u32, before: List<u8>, stretch: List<u8>) {
  bytes = before + stretch + List.filled(each(0, 256, 70_000), u8('x'))
  checksum = crc.crc32c(start, bytes[before.size..])
  expect Rewinder(bytes).start_of(before.size, bytes.size, checksum) == start
}
