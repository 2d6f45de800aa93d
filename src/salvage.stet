// Finds the sound records among damaged ones. Nothing marks where a frame starts, so past a damaged
// one, each offset is tried. What turns up is a run: sound frames whose numbers follow on.
//
// A run may be false in two ways. A damaged line may have held frames as its text, and enough noise
// has a lone frame in it by chance. So a run is only used if the bytes around it settle the matter.
import cursor
import ./catalog { Extent }
import ./crc_rewind { Rewinder }
import ./frames
import ./index { Block }

// Each offset and number that's tried has one chance in 2^32 of a false frame. A lone frame is
// believed if it took no more tries than this to reach from either side, which keeps the chance
// below about one in a thousand for the worst size of noise.
const max_tries = 1 << 21

// The sound frames that begin at `offset`, numbered from `first`. It stops before `end`, or once it
// has passed the byte at `last_offset`.
pub fn run_at(stored: [u8], offset: Size, first: Size, end: Size, last_offset: Size) -> Block {
  claim result.offset == offset and result.records.first == first

  // It only stops early at damage.
  claim every records: List<List<u8>> {
    if records.size == end - first
        and frames.frames_of(first, records).is_prefix_of(stored[offset..])
        and last_offset >= stored.size {
      result.records.end == end
    }
  }

  var input = cursor.new(stored[offset..]), size = 0, number = first
  while number < end and offset + size <= last_offset {
    invariant every records: List<List<u8>> {
      if records.size == end - first
          and frames.frames_of(first, records).is_prefix_of(stored[offset..]) {
        frames.frames_of(number, records[number - first..]).is_prefix_of(input.rest)
      }
    }

    prove every records: List<List<u8>> {
      if records.size == end - first
          and frames.frames_of(first, records).is_prefix_of(stored[offset..]) {
        frames.frame_of(number, records[number - first]).is_prefix_of(input.rest)
      }
    }

    frame = frames.next(edit input) else break
    if frame.record(number) is none { break }
    (size, number) = (input.position(), number + 1)
  }

  Block { records: Extent { first, end: number, size }, offset }
}

// Whether an extent's `end` is its real one, or only the most that its bytes could hold.
type Ending = known | unknown

fn reaches_end(run: Block, extent: Extent, ending: Ending) -> Bool {
  (run.records.end == extent.end or ending is :unknown) and run.end_offset() == extent.size
}

// A line has no LF, while about one checksum in 64 does. So all but short runs show by themselves
// that they aren't the inside of a line.
pub fn is_outside_any_line(run: Block, extent: Extent, stored: [u8]) -> Bool {
  reaches_end(run, extent, :known) or has_line_feed(run, stored)
}

fn has_line_feed(run: Block, stored: [u8]) -> Bool {
  stored[run.offset..run.end_offset()].has('\n')
}

// Checks that this record really starts at `offset`, without looking at what comes before. Returns
// the first record that the check didn't reach.
pub fn confirm(extent: Extent, stored: [u8], number: Size, offset: Size) -> Size? {
  run = run_at(stored, offset, number, extent.end, offset + stored[offset..].find_or_end('\n'))
  if is_outside_any_line(run, extent, stored) { run.records.end } else { none }
}

// The run that the extent starts with, which is all of it if nothing is damaged.
pub fn first_run(extent: Extent, stored: [u8]) -> Block {
  run_at(stored, 0, extent.first, extent.end, stored.size)
}

// Returns the runs that follow the first one, in order.
pub fn later_runs(extent: Extent, stored: [u8], head: Block) -> List<Block> {
  runs_after(head, extent, :known, stored)
}

// Returns all the runs of a file, when nothing says how many records it has. The first may be
// empty.
pub fn runs_of_file(first: Size, stored: [u8]) -> List<Block> {
  extent = Extent { first, end: first + most_records_in(stored.size), size: stored.size }
  head = first_run(extent, stored)
  [head] + runs_after(head, extent, :unknown, stored)
}

fn runs_after(head: Block, extent: Extent, ending: Ending, stored: [u8]) -> List<Block> {
  if head.records.end == extent.end or reaches_end(head, extent, ending) { return [] }
  finds = search(extent, ending, stored.first_items(extent.size), head)

  // The longest come first, since a stray copy of a disk block is outside any line too.
  var certain: List<Block> = [head, end_of(extent)], uncertain = List<Find>()
  for find in finds.sorted_by(each => (not each.is_at_end, -count_of(each.run))) {
    at = place_among(certain, find.run, ending) else continue
    if not find.may_be_chance and (find.is_at_end or has_line_feed(find.run, stored)) {
      certain.insert(at, find.run)
    } else {
      uncertain.push(find)
    }
  }

  uncertain.retain(find => place_among(certain, find.run, ending) is not none)
  uncertain.sort_by(find => find.run.offset)
  (certain[1..certain.size - 1] + undisputed(uncertain, stored)).sorted_by(run => run.offset)
}

fn count_of(run: Block) -> Int { run.records.end - run.records.first }

fn end_of(extent: Extent) -> Block {
  Block { records: Extent { first: extent.end, end: extent.end, size: 0 }, offset: extent.size }
}

// Returns where the run goes in the list, if the bytes on each side suit the records missing there.
fn place_among(runs: [Block], run: Block, ending: Ending) -> Size? {
  at = runs.partition_point(each => each.offset <= run.offset)
  suits_next = can_precede(run, runs[at]) or (ending is :unknown and at == runs.size - 1)
  if can_precede(runs[at - 1], run) and suits_next { at } else { none }
}

fn can_precede(earlier: Block, later: Block) -> Bool {
  missing = later.records.first - earlier.records.end
  gap = later.offset - earlier.end_offset()
  if missing == 0 { gap == 0 } else { 0 < missing <= most_records_in(gap) }
}

pub fn most_records_in(size: Int) -> Int { size / frames.size_of([]) }

// A run that may be chance isn't used, but it still casts doubt on those that it contradicts.
data Find { run: Block, is_at_end: Bool, may_be_chance: Bool }

fn search(extent: Extent, ending: Ending, stored: [u8], head: Block) -> List<Find> {
  rewinder = Rewinder(stored)
  var finds = List<Find>(), previous = head, was_guess = false
  var at = head.end_offset(), offsets_tried = 0
  while at < stored.size {
    // A stretch of one byte, as of zeros, is the same try again and again.
    if at == 0 or stored[at] != stored[at - 1] { offsets_tried += 1 }
    found = run_found_at(extent, stored, rewinder, at, head.records.end + 1)
    at += 1
    run = found else continue

    is_far = is_too_far(previous, run, offsets_tried)
    is_at_end = reaches_end(run, extent, ending)
    is_guess = count_of(run) == 1 and not is_at_end and not lengths_lead(previous, run, stored)
    if is_guess and (is_far or not follows_or_rivals(previous, run)) { continue }

    // Few frames end with the file, but a lone one has too many numbers to choose from.
    if ending is :unknown and count_of(run) == 1 and not follows_or_rivals(previous, run) {
      continue
    }

    if was_guess and is_far { finds[finds.size - 1].may_be_chance = true }
    finds.push(Find { run, is_at_end, may_be_chance: false })
    (previous, was_guess, at, offsets_tried) = (run, is_guess, run.end_offset(), 0)
  }

  var last = extent
  if ending is :unknown {
    last.end = previous.records.end + most_records_in(extent.size - previous.end_offset())
  }

  if was_guess and is_too_far(previous, end_of(last), offsets_tried) {
    finds[finds.size - 1].may_be_chance = true
  }

  finds
}

// The run that begins at `offset` with any number from `first` on.
fn run_found_at(
  extent: Extent,
  stored: [u8],
  rewinder: Rewinder,
  offset: Size,
  first: Size,
) -> Block? {
  var input = cursor.new(stored[offset..])
  frame = try frames.next(edit input)
  number = try frame.number(rewinder, offset + input.position(), first, extent.end)

  // Otherwise a damaged byte just before a frame could pass for the start of its length.
  if input.position() != frames.size_of(try frame.record(number)) { return none }
  run_at(stored, offset, number, extent.end, stored.size)
}

fn is_too_far(earlier: Block, later: Block, offsets_tried: Int) -> Bool {
  offsets_tried > max_tries / max((later.records.first - earlier.records.end).abs(), 1)
}

// A rival has one of the same numbers, and so shows that the earlier run may be inside a line.
fn follows_or_rivals(earlier: Block, later: Block) -> Bool {
  can_precede(earlier, later) or earlier.records.first <= later.records.first < earlier.records.end
}

// If the damaged records between two runs have kept their lengths, nothing was left to chance.
fn lengths_lead(earlier: Block, later: Block, stored: [u8]) -> Bool {
  var gap = cursor.new(stored[earlier.end_offset()..later.offset])
  for _ in earlier.records.end..later.records.first {
    if frames.next(edit gap) is none { return false }
  }

  gap.rest.is_empty() and later.records.first > earlier.records.end
}

// Any of these runs may be inside a line. So of each, only the records that are in order with all
// of the others are kept.
fn undisputed(finds: [Find], stored: [u8]) -> List<Block> {
  // Two runs have a damaged record between them, so those that merely meet are in dispute too.
  var firsts = List<Size>(), highest = 0
  for find in finds {
    first = find.run.records.first
    firsts.push(if highest < first { first } else { max(highest, first + 1) })
    highest = max(highest, find.run.records.end)
  }

  var kept = List<Block>(), lowest = Int.max_value()
  for at, find in reverse finds {
    Extent { first, end, .. } = find.run.records
    kept_end = if end < lowest { end } else { min(lowest, end - 1) }
    lowest = min(lowest, first)
    if find.may_be_chance or firsts[at] >= kept_end { continue }

    lost = run_at(stored, find.run.offset, first, firsts[at], stored.size)
    kept.push(run_at(stored, lost.end_offset(), firsts[at], kept_end, stored.size))
  }

  kept
}
