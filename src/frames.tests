fn framed(number: Size, record: [u8]) -> List<u8> {
  var out = List<u8>()
  put(edit out, number, record)
  out
}

fn unframed(number: Size, stored: [u8]) -> List<u8>? {
  var input = cursor.new(stored)
  frame = try next(edit input)
  copy try frame.record(number)
}

test "a record reads back under its own number only" (number: u32, record: List<u8>) {
  stored = framed(number, record)
  expect unframed(number, stored) == record
  expect unframed(Int(number) + 1, stored) is none
}

test "size_of is exact where the varint grows" {
  record = List.filled(each(0, 1, 127, 128, 16_383, 16_384), u8('x'))
  expect size_of(record) == framed(0, record).size
}

test "a changed bit or a missing end is noticed" {
  var stored = framed(7, "hello")
  at = each(0..10)
  expect unframed(7, stored[..at]) is none

  stored[at] ^= u8(1 << each(0..8))
  expect unframed(7, stored) is none
}

test "zeros aren't taken for an empty record" {
  expect unframed(each(0..20), [0, 0, 0, 0, 0]) is none
}

test "a frame's number is found from its checksum" (
  before: List<u8>,
  record: List<u8>,
  ahead: u16,
) {
  first = each(0, (1 << 32) - 3, 5 << 40)
  number = first + Int(ahead)
  stored = before + framed(number, record)
  var input = cursor.new(stored[before.size..])
  frame = next(edit input) else panic("it was just framed")
  rewinder = Rewinder(stored)
  expect frame.number(rewinder, stored.size, first, number + 1) == number
  expect frame.number(rewinder, stored.size, first, number) is none
  expect frame.number(rewinder, stored.size, number + 1, number + 99) is none
}
