// A run is some sound frames that lie end to end, and whose numbers follow on.
import cursor
import ./catalog { Extent }
import ./frames
import ./selection { Range }

// The records from `first` up to `end`, whose frames take `size` bytes from `offset`.
pub data Run { first: Size, end: Size, offset: Size, size: Size } where first <= end

pub fn Run.count(self) -> Size { @end - @first }

pub fn Run.end_offset(self) -> Int { @offset + @size }

pub fn Run.range(self) -> Range { Range { first: @first, end: @end } }

pub fn Run.extent(self) -> Extent { Extent { first: @first, end: @end, size: @size } }

pub fn Run.bytes_in(self, stored: [u8]) -> [u8] { stored[@offset..@end_offset()] }

pub fn Run.has_line_feed(self, stored: [u8]) -> Bool { @bytes_in(stored).has('\n') }

pub fn Run.part(self, first: Size, end: Size, stored: [u8]) -> Run {
  if first == @first and end == @end { return self }
  skipped = run_at(stored, @offset, @first, first, stored.size)
  run_at(stored, skipped.end_offset(), first, end, stored.size)
}

// Whether the bytes between two runs suit the records missing there, with none added or removed.
pub fn Run.can_precede(self, later: Run) -> Bool {
  missing = later.first - @end
  gap = later.offset - @end_offset()
  if missing == 0 { gap == 0 } else { 0 < missing <= most_records_in(gap) }
}

pub fn most_records_in(size: Int) -> Int { size / frames.size_of([]) }

// An empty run, which marks where the records and the bytes end.
pub fn boundary(number: Size, offset: Size) -> Run {
  Run { first: number, end: number, offset, size: 0 }
}

// The sound frames that begin at `offset`, numbered from `first`. It stops before `end`, or once it
// has passed the byte at `last_offset`.
pub fn run_at(stored: [u8], offset: Size, first: Size, end: Size, last_offset: Size) -> Run {
  claim result.offset == offset and result.first == first

  // It only stops early at damage.
  claim every records: List<List<u8>> {
    if records.size == end - first
        and frames.frames_of(first, records).is_prefix_of(stored[offset..])
        and last_offset >= stored.size {
      result.end == end
    }
  }

  var input = cursor.new(stored[offset..]), size = 0, number = first
  while number < end and offset + size <= last_offset {
    invariant every records: List<List<u8>> {
      if records.size == end - first
          and frames.frames_of(first, records).is_prefix_of(stored[offset..]) {
        frames.frames_of(number, records[number - first..]).is_prefix_of(input.rest)
      }
    }

    prove every records: List<List<u8>> {
      if records.size == end - first
          and frames.frames_of(first, records).is_prefix_of(stored[offset..]) {
        frames.frame_of(number, records[number - first]).is_prefix_of(input.rest)
      }
    }

    frame = frames.next(edit input) else break
    if frame.record(number) is none { break }
    (size, number) = (input.position(), number + 1)
  }

  Run { first, end: number, offset, size }
}
