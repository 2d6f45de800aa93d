// Puts a checksum after the contents of a file that's saved whole, so that decay is noticed.
import crc

pub fn wrap(take contents: List<u8>) -> List<u8> {
  claim unwrap(result) == old contents

  checksum = crc.crc32c(0, contents)
  contents.put_le32(checksum)
  contents
}

pub fn unwrap(saved: [u8]) -> [u8]? {
  if saved.size < 4 { return none }
  contents = saved[..saved.size - 4]
  if saved.le32(contents.size) == crc.crc32c(0, contents) { contents } else { none }
}

test "contents read back, unless a byte has changed" (contents: List<u8>, position: u16) {
  var saved = wrap(contents)
  expect unwrap(saved) == contents

  saved[Int(position) % saved.size] ^= 1
  expect unwrap(saved) is none
}

expect unwrap([]) is none
