// Finds the sound records among damaged ones. Nothing marks where a frame starts, so past a damaged
// one, each offset is tried. What turns up is a run: sound frames whose numbers follow on.
//
// Damage may add or remove bytes too, so a run's offset says little about its numbers.
//
// A run may be false in three ways. A damaged line may have held frames as its text, enough noise
// has a lone frame in it by chance, and frames that are all damaged alike can be sound under other
// numbers. So a run is only used if the bytes around it settle the matter.
import cursor
import ./catalog { Extent }
import ./crc_rewind { Rewinder }
import ./frames
import ./index { Block }

// Each offset and number that's tried has one chance in 2^32 of a false frame. A lone frame is
// believed if it took no more tries than this to reach from either side, which keeps the chance
// below about one in a thousand for the worst size of noise.
const max_tries = 1 << 21

// A run is believed to follow this many removed records for each that it has. A damaged frame is
// that close by a chance of one in 2^18, and frames that are damaged alike seldom make a long run.
const reach_per_record = 1 << 14

// Each number that's searched for slows the search through noise. These would take over a gigabyte.
const max_removed = 1 << 28

// The sound frames that begin at `offset`, numbered from `first`. It stops before `end`, or once it
// has passed the byte at `last_offset`.
pub fn run_at(stored: [u8], offset: Size, first: Size, end: Size, last_offset: Size) -> Block {
  claim result.offset == offset and result.records.first == first

  // It only stops early at damage.
  claim every records: List<List<u8>> {
    if records.size == end - first
        and frames.frames_of(first, records).is_prefix_of(stored[offset..])
        and last_offset >= stored.size {
      result.records.end == end
    }
  }

  var input = cursor.new(stored[offset..]), size = 0, number = first
  while number < end and offset + size <= last_offset {
    invariant every records: List<List<u8>> {
      if records.size == end - first
          and frames.frames_of(first, records).is_prefix_of(stored[offset..]) {
        frames.frames_of(number, records[number - first..]).is_prefix_of(input.rest)
      }
    }

    prove every records: List<List<u8>> {
      if records.size == end - first
          and frames.frames_of(first, records).is_prefix_of(stored[offset..]) {
        frames.frame_of(number, records[number - first]).is_prefix_of(input.rest)
      }
    }

    frame = frames.next(edit input) else break
    if frame.record(number) is none { break }
    (size, number) = (input.position(), number + 1)
  }

  Block { records: Extent { first, end: number, size }, offset }
}

// What the catalog, the count and the other files' names say of a file's records.
pub data Horizon {
  end: Size = 0,        // where they're expected to end
  limit: Size? = none,  // a run that begins here or later is a stray, if it's out of place too
}

// Whether an extent's `end` is its real one, or only as far as is worth searching.
type Ending = known | unknown(Horizon)

fn expected_end(extent: Extent, ending: Ending) -> Size {
  if ending is :unknown(horizon) { horizon.end } else { extent.end }
}

fn reaches_end(run: Block, extent: Extent, ending: Ending) -> Bool {
  (run.records.end == extent.end or ending is not :known) and run.end_offset() == extent.size
}

// A line has no LF, while about one checksum in 64 does. So all but short runs show by themselves
// that they aren't the inside of a line.
pub fn is_outside_any_line(run: Block, extent: Extent, stored: [u8]) -> Bool {
  reaches_end(run, extent, :known) or has_line_feed(run, stored)
}

fn bytes_of(run: Block, stored: [u8]) -> [u8] { stored[run.offset..run.end_offset()] }

fn has_line_feed(run: Block, stored: [u8]) -> Bool { bytes_of(run, stored).has('\n') }

// Checks that this record really starts at `offset`, without looking at what comes before. Returns
// the first record that the check didn't reach.
pub fn confirm(extent: Extent, stored: [u8], number: Size, offset: Size) -> Size? {
  run = run_at(stored, offset, number, extent.end, offset + stored[offset..].find_or_end('\n'))
  if is_outside_any_line(run, extent, stored) { run.records.end } else { none }
}

// The run that the extent starts with, which is all of it if nothing is damaged.
pub fn first_run(extent: Extent, stored: [u8]) -> Block {
  run_at(stored, 0, extent.first, extent.end, stored.size)
}

// Returns the runs that follow the first one, in order.
pub fn later_runs(extent: Extent, stored: [u8], head: Block) -> List<Block> {
  runs_after(head, extent, :known, stored)
}

// Returns all the runs of a file, when nothing says for sure how many records it has. The first may
// be empty.
pub fn runs_of_file(first: Size, stored: [u8], horizon: Horizon) -> List<Block> {
  end = first + most_records_in(stored.size) + max_removed
  extent = Extent { first, end, size: stored.size }
  head = first_run(extent, stored)
  [head] + runs_after(head, extent, :unknown(horizon), stored)
}

fn runs_after(head: Block, extent: Extent, ending: Ending, all_bytes: [u8]) -> List<Block> {
  if head.records.end == extent.end or reaches_end(head, extent, ending) { return [] }
  stored = all_bytes.first_items(extent.size)
  rewinder = Rewinder(stored)
  expected = boundary(expected_end(extent, ending), stored.size)
  finds =
    outside_damaged_lines(head, search(extent, ending, stored, rewinder, head), expected, stored)
  runs = settle(head, finds, extent, expected.records.first, stored)

  var later = List<Block>()
  for at, run in runs {
    if at > 0 { later.push(run) }
    later += runs_between(run, runs.get(at + 1) else expected, stored, rewinder)
  }

  later
}

// Returns the head and the finds that can be believed, in order.
fn settle(head: Block, finds: [Find], extent: Extent, expected: Size, stored: [u8]) -> List<Block> {
  // The longest come first, since a stray copy of a disk block is outside any line too.
  var certain: List<Block> = [head, boundary(extent.end, extent.size)], uncertain = List<Find>()
  for find in finds.sorted_by(each => (not each.is_at_end, -count_of(each.run))) {
    if find.may_be_chance or not (find.is_at_end or has_line_feed(find.run, stored)) {
      uncertain.push(find)
    } else if part_among(certain, find.run, stored) is some(run) {
      certain.insert(place_among(certain, run), run)
    }
  }

  uncertain.sort_by(find => find.run.offset)
  fitting =
    uncertain.filter_map(find => Find { ..find, run: try part_among(certain, find.run, stored) })
  _ = certain.pop()
  runs = (certain + undisputed(fitting, stored)).sorted_by(run => run.offset)

  // Nothing follows the last line to contradict the frames that it holds.
  for at in place_among(runs, certain[certain.size - 1])..runs.size {
    if runs[at].records.end > expected and may_be_in_last_line(runs[at - 1], runs[at], stored) {
      return copy runs[..at]
    }
  }

  runs
}

fn count_of(run: Block) -> Int { run.records.end - run.records.first }

// An empty run, which marks where the records and the bytes end.
fn boundary(number: Size, offset: Size) -> Block {
  Block { records: Extent { first: number, end: number, size: 0 }, offset }
}

fn part_of(run: Block, first: Size, end: Size, stored: [u8]) -> Block {
  if first == run.records.first and end == run.records.end { return run }
  skipped = run_at(stored, run.offset, run.records.first, first, stored.size)
  run_at(stored, skipped.end_offset(), first, end, stored.size)
}

fn place_among(runs: [Block], run: Block) -> Size {
  runs.partition_point(each => each.offset <= run.offset)
}

// Returns the run's records that belong between its neighbors in the list. It may only have others
// if it repeats a neighbor, as when a block was copied twice.
fn part_among(runs: [Block], run: Block, stored: [u8]) -> Block? {
  at = place_among(runs, run)
  (earlier, later) = (runs[at - 1], runs[at])
  first = max(run.records.first, earlier.records.end)
  end = min(run.records.end, later.records.first)
  if first >= end { return none }
  if first > run.records.first and not agree_on(first - 1, run, earlier, stored) { return none }
  if end < run.records.end and not agree_on(end, run, later, stored) { return none }
  part_of(run, first, end, stored)
}

fn agree_on(number: Size, one: Block, other: Block, stored: [u8]) -> Bool {
  bytes_of(part_of(one, number, number + 1, stored), stored)
    == bytes_of(part_of(other, number, number + 1, stored), stored)
}

// Whether the bytes between two runs suit the records missing there, with none added or removed.
fn can_precede(earlier: Block, later: Block) -> Bool {
  missing = later.records.first - earlier.records.end
  gap = later.offset - earlier.end_offset()
  if missing == 0 { gap == 0 } else { 0 < missing <= most_records_in(gap) }
}

pub fn most_records_in(size: Int) -> Int { size / frames.size_of([]) }

// A run that may be chance isn't used, but it still casts doubt on those that it contradicts.
data Find { run: Block, is_at_end: Bool, may_be_chance: Bool }

fn search(
  extent: Extent,
  ending: Ending,
  stored: [u8],
  rewinder: Rewinder,
  head: Block,
) -> List<Find> {
  var finds = List<Find>(), previous = head, furthest = head, was_guess = false
  var at = head.end_offset(), offsets_tried = 0

  // What's missing from a file reads as 0xff, and no frame begins there.
  last_start = stored.find_last_where(byte => byte != 0xff) else return finds
  while at <= last_start {
    // A stretch of one byte, as of zeros, is the same try again and again.
    if at == 0 or stored[at] != stored[at - 1] { offsets_tried += 1 }
    found = run_found_at(stored, rewinder, at, head.records.end, extent.end)
    at += 1
    run = found else continue

    if not is_within_reach(furthest, run, extent, ending) {
      if count_of(run) > 2 { at = run.end_offset() }  // Chance makes none so long.
      continue
    }

    is_far = is_too_far(previous, run, offsets_tried)
    is_at_end = reaches_end(run, extent, ending)
    is_guess = count_of(run) == 1 and not is_at_end and not lengths_lead(previous, run, stored)
    if is_guess and (is_far or not follows_or_rivals(previous, run)) { continue }

    // Few frames end with the file, but a lone one has too many earlier numbers to choose from.
    if ending is not :known and count_of(run) == 1 and run.records.first < previous.records.first {
      continue
    }

    if was_guess and is_far { finds[finds.size - 1].may_be_chance = true }
    finds.push(Find { run, is_at_end, may_be_chance: false })
    (previous, was_guess, at, offsets_tried) = (run, is_guess, run.end_offset(), 0)
    if run.records.end > furthest.records.end { furthest = run }
  }

  var end = extent.end
  if ending is not :known {
    end = previous.records.end + most_records_in(extent.size - previous.end_offset())
  }

  if was_guess and is_too_far(previous, boundary(end, extent.size), offsets_tried) {
    finds[finds.size - 1].may_be_chance = true
  }

  finds
}

// The run that begins at `offset` with any number in `first..end`.
fn run_found_at(stored: [u8], rewinder: Rewinder, offset: Size, first: Size, end: Size) -> Block? {
  // Noise has many long frames that are sound under some number, so those aren't read through.
  lone = try frame_found_at(stored, rewinder, offset, first, end)
  next = lone.records.end
  if frame_found_at(stored, rewinder, lone.end_offset(), next, min(next + 1, end)) is none {
    return lone
  }

  run_at(stored, offset, lone.records.first, end, stored.size)
}

fn frame_found_at(
  stored: [u8],
  rewinder: Rewinder,
  offset: Size,
  first: Size,
  end: Size,
) -> Block? {
  var input = cursor.new(stored[offset..])
  frame = try frames.next(edit input)

  // Otherwise a damaged byte just before a frame could pass for the start of its length.
  size = input.position()
  if size != frame.size() { return none }
  number = try frame.number(rewinder, offset + size, first, end)
  Block { records: Extent { first: number, end: number + 1, size }, offset }
}

// Whether the run is long enough to show that as many records were removed as its numbers imply.
fn is_within_reach(earlier: Block, run: Block, extent: Extent, ending: Ending) -> Bool {
  room = most_records_in(run.offset - earlier.end_offset())
  removed = run.records.first - earlier.records.end - room
  if removed <= 0 or run.records.end == expected_end(extent, ending) { return true }
  if ending is :unknown(horizon) and horizon.limit is some(limit) and run.records.first >= limit {
    return false
  }

  removed <= reach_per_record * count_of(run)
}

// Two runs leave so few numbers between them that a lone frame there can be believed, even if bytes
// were removed on each side of it.
fn runs_between(earlier: Block, later: Block, stored: [u8], rewinder: Rewinder) -> List<Block> {
  (first, end) = (earlier.records.end, later.records.first)
  var finds = List<Find>(), at = earlier.end_offset()
  if first >= end or is_too_far(earlier, later, later.offset - at) { return [] }
  while at < later.offset {
    found = run_found_at(stored[..later.offset], rewinder, at, first, end)
    at = found?.end_offset() else (at + 1)
    if found is some(run) {
      finds.push(Find { run, is_at_end: false, may_be_chance: false })
    }
  }

  undisputed(outside_damaged_lines(earlier, finds, later, stored), stored)
}

// Leaves out the runs inside a damaged line, where that's all that lies between two others.
fn outside_damaged_lines(head: Block, finds: [Find], last: Block, stored: [u8]) -> List<Find> {
  var kept = List<Find>()
  for find in finds {
    drop_line_before(find.run, head, edit kept, stored)
    kept.push(find)
  }

  drop_line_before(last, head, edit kept, stored)
  kept
}

fn drop_line_before(later: Block, head: Block, edit finds: List<Find>, stored: [u8]) {
  for at, inner in reverse finds {
    if inner.run.end_offset() == later.offset or has_line_feed(inner.run, stored) { return }
    earlier = if at == 0 { head } else { finds[at - 1].run }
    number = earlier.records.end
    if later.records.first == number + 1
        and frames.is_one_frame(stored[earlier.end_offset()..later.offset], number) {
      finds.truncate(at)
      return
    }
  }
}

// Whether the run has moved, and what follows the earlier one reads as a line that takes it in.
fn may_be_in_last_line(earlier: Block, run: Block, stored: [u8]) -> Bool {
  if can_precede(earlier, run) { return false }
  rest = stored[earlier.end_offset()..]
  var input = cursor.new(rest)
  length = input.varint_size() catch _ { 0 }
  length >= run.end_offset() - earlier.end_offset() - input.position()
    or frames.is_one_frame(rest, earlier.records.end)
}

fn is_too_far(earlier: Block, later: Block, offsets_tried: Int) -> Bool {
  offsets_tried > max_tries / max((later.records.first - earlier.records.end).abs(), 1)
}

// A rival has one of the same numbers, and so shows that the earlier run may be inside a line. The
// very next number follows however many bytes were added.
fn follows_or_rivals(earlier: Block, later: Block) -> Bool {
  can_precede(earlier, later) or earlier.records.first <= later.records.first <= earlier.records.end
}

// If the damaged records between two runs have kept their lengths, nothing was left to chance.
fn lengths_lead(earlier: Block, later: Block, stored: [u8]) -> Bool {
  var gap = cursor.new(stored[earlier.end_offset()..later.offset])
  for _ in earlier.records.end..later.records.first {
    if frames.next(edit gap) is none { return false }
  }

  gap.rest.is_empty() and later.records.first > earlier.records.end
}

// Any of these runs may be inside a line. So of each, only the records that are in order with all
// of the others are kept.
fn undisputed(all_finds: [Find], stored: [u8]) -> List<Block> {
  finds = without_repeats(all_finds, stored)
  var firsts = List<Size>(), highest = 0
  for find in finds {
    firsts.push(max(highest, find.run.records.first))
    highest = max(highest, find.run.records.end)
  }

  var kept = List<Block>(), lowest = Int.max_value()
  for at, find in reverse finds {
    end = min(lowest, find.run.records.end)
    lowest = min(lowest, find.run.records.first)
    if not find.may_be_chance and firsts[at] < end {
      kept.push(part_of(find.run, firsts[at], end, stored))
    }
  }

  kept.reversed()
}

// A run doesn't dispute the one before it by having the same frames again.
fn without_repeats(finds: [Find], stored: [u8]) -> List<Find> {
  var kept = List<Find>()
  for find in finds {
    var first = find.run.records.first
    if kept.last()?.run is some(last)
        and last.records.first <= first < last.records.end
        and agree_on(first, last, find.run, stored) {
      first = last.records.end
    }

    end = find.run.records.end
    if first < end {
      kept.push(Find { ..find, run: part_of(find.run, first, end, stored) })
    }
  }

  kept
}
