// Works out what a segment or a bundle holds from its bytes and its first number alone.
import bytes { Bytes }
import cursor
import ./catalog { Extent }
import ./frames
import ./horizon { Horizon }
import ./runs { Run, most_records_in, run_at }
import ./salvage
import ./selection { Range, Selection }

// The bytes after a file's last intact record.
pub type Tail =
  | whole(count: Size)  // their lengths lead to the end of the file
  | cut_off             // they're the start of one record
  | blank               // they're zeros, perhaps after the start of one record
  | garbled

pub data Survey {
  span: Extent,         // as far as the last intact record, with any damage before it
  intact: List<Range>,  // in order
  size: Size,           // of the whole file
  tail: Tail,
}

// A recovery's notes hold surveys.
pub Survey is Bytes { span as "sound" }

// The survey of a file that has these records, and no damage.
pub fn Survey.of_intact(records: Extent) -> Survey {
  Survey { span: records, intact: [records.range()], size: records.size, tail: :whole(0) }
}

pub fn Survey.tail_size(self) -> Size { @size - @span.size }

// How many records the tail had. Where the bytes don't say, it's the most that they could hold.
pub fn Survey.tail_count(self) -> Size {
  match @tail {
    :whole(count) => count
    :cut_off => 1
    :blank | :garbled => max(most_records_in(@tail_size()), 1)
  }
}

pub fn Survey.holds_all_of(self, other: Survey) -> Bool {
  Selection.of(@intact).has_all(other.intact)
}

// Runs are kept in pieces of this many records, so that any record is quick to reach.
const piece_records = 256

// A file's bytes, and where its intact records are.
pub type Contents { pub readonly stored: List<u8>, pub readonly survey: Survey, pieces: List<Run> }

pub fn Contents.new(first: Size, take stored: List<u8>, horizon: Horizon) -> Contents {
  runs = salvage.runs_of_file(first, stored, horizon)
  last = runs[runs.size - 1]
  survey = Survey {
    span: Extent { first, end: last.end, size: last.end_offset() },
    intact: runs.filter(run => run.count() > 0).map(run => run.range()),
    size: stored.size,
    tail: tail_of(stored[last.end_offset()..]),
  }

  pieces = runs.flat_map(run => pieces_of(run, stored))
  Contents { stored, survey, pieces }
}

fn pieces_of(run: Run, stored: [u8]) -> List<Run> {
  var pieces = List<Run>(), input = cursor.new(stored[run.offset..])
  for first in run.first..run.end by piece_records {
    (start, end) = (input.position(), min(first + piece_records, run.end))
    for _ in first..end { _ = frames.next(edit input) }
    pieces.push(Run { first, end, offset: run.offset + start, size: input.position() - start })
  }

  pieces
}

fn tail_of(bytes: [u8]) -> Tail {
  if count_by_lengths(bytes) is some(count) { return :whole(count) }
  if is_cut_off(bytes) { return :cut_off }
  last_written = bytes.find_last_where(byte => byte != 0) else return :blank
  if is_cut_off(bytes[..=last_written]) { :blank } else { :garbled }
}

// Zeros read as empty frames, and so say nothing of the records that they replaced.
fn count_by_lengths(bytes: [u8]) -> Size? {
  var input = cursor.new(bytes), count = 0
  while not input.is_at_end() {
    if input.rest.first_items(frames.size_of([])).all(byte => byte == 0) { return none }
    _ = try frames.next(edit input)
    count += 1
  }

  count
}

// A line has no LF, so noise soon gives itself away.
fn is_cut_off(bytes: [u8]) -> Bool {
  var input = cursor.new(bytes)
  length = input.varint_size() catch _ { return bytes.size < frames.size_of([]) }
  input.remaining() - 4 < length and not input.rest.first_items(length).has('\n')
}

// Whether the bytes are sound frames from end to end.
pub fn is_sound(first: Size, stored: [u8]) -> Bool {
  run_at(stored, 0, first, first + stored.size, stored.size).size == stored.size
}

// Returns where the record's frame begins, if it's intact.
fn Contents.offset_of(self, number: Size) -> Size? {
  piece = try @pieces.get(@pieces.partition_point(each => each.end <= number))
  if piece.first > number { return none }
  run_at(@stored, piece.offset, piece.first, number, @stored.size).end_offset()
}

// What the file would hold if it ended with its last intact record before `end`.
pub fn Contents.survey_before(self, end: Size) -> Survey {
  var size = 0, stop = end
  if @pieces.last_where(each => each.first < end) is some(piece) {
    stop = min(end, piece.end)
    size = run_at(@stored, piece.offset, piece.first, stop, @stored.size).end_offset()
  }

  Contents(@survey.span.first, copy @stored[..size], :estimate(stop, none)).survey
}

// Returns the first record that's intact in both files, and isn't the same.
pub fn Contents.first_difference(self, other: Contents) -> Size? {
  for piece in @pieces {
    from = other.pieces.partition_point(each => each.end <= piece.first)
    for rival in other.pieces[from..] {
      if rival.first >= piece.end { break }
      first = max(piece.first, rival.first)
      var ours = cursor.new(@frames_from(first)), theirs = cursor.new(other.frames_from(first))
      for number in first..min(piece.end, rival.end) {
        if frames.next(edit ours)?.record(number) != frames.next(edit theirs)?.record(number) {
          return number
        }
      }
    }
  }

  none
}

fn Contents.frames_from(self, number: Size) -> [u8] {
  @stored[@offset_of(number) else panic("the record is in one of the pieces")..]
}
