// Finds the sound records among damaged ones. Nothing marks where a frame starts, so past a damaged
// one, each offset is tried. What turns up is a run: sound frames whose numbers follow on.
//
// Damage may add or remove bytes too, so a run's offset says little about its numbers.
//
// A run may be false in three ways. A damaged line may have held frames as its text, enough noise
// has a lone frame in it by chance, and frames that are all damaged alike can be sound under other
// numbers. So a run is only used if the bytes around it settle the matter.
import cursor
import ./catalog { Extent }
import ./crc_rewind { Rewinder }
import ./frames
import ./horizon { Horizon }
import ./runs { Run, boundary, most_records_in, run_at }

// Each offset and number that's tried has one chance in 2^32 of a false frame. A lone frame is
// believed if it took no more tries than this to reach from either side, which keeps the chance
// below about one in a thousand for the worst size of noise.
const max_tries = 1 << 21

// A run is believed to follow this many removed records for each that it has. A damaged frame is
// that close by a chance of one in 2^18, and frames that are damaged alike seldom make a long run.
const reach_per_record = 1 << 14

// Each number that's searched for slows the search through noise. These would take over a gigabyte.
const max_removed = 1 << 28

// A line has no LF, while about one checksum in 64 does. So all but short runs show by themselves
// that they aren't the inside of a line.
pub fn is_outside_any_line(run: Run, extent: Extent, stored: [u8]) -> Bool {
  Horizon.exact(extent.end).is_reached_by(run, extent.size) or run.has_line_feed(stored)
}

// Checks that this record really starts at `offset`, without looking at what comes before. Returns
// the first record that the check didn't reach.
pub fn confirm(extent: Extent, stored: [u8], number: Size, offset: Size) -> Size? {
  run = run_at(stored, offset, number, extent.end, offset + stored[offset..].find_or_end('\n'))
  if is_outside_any_line(run, extent, stored) { run.end } else { none }
}

// The run that the extent starts with, which is all of it if nothing is damaged.
pub fn first_run(extent: Extent, stored: [u8]) -> Run {
  run_at(stored, 0, extent.first, extent.end, stored.size)
}

// Returns the runs that follow the first one, in order.
pub fn later_runs(extent: Extent, stored: [u8], head: Run) -> List<Run> {
  runs_after(head, :exact(extent.end), extent.size, stored)
}

// Returns all the runs of a file. The first may be empty.
pub fn runs_of_file(first: Size, stored: [u8], horizon: Horizon) -> List<Run> {
  head = run_at(stored, 0, first, outer_edge(first, horizon, stored.size).end, stored.size)
  [head] + runs_after(head, horizon, stored.size, stored)
}

// No run is looked for beyond this number or this offset.
fn outer_edge(first: Size, horizon: Horizon, size: Size) -> Run {
  removed = if horizon is :exact(_) { 0 } else { max_removed }
  boundary(horizon.furthest_after(boundary(first, 0), size) + removed, size)
}

// The records should take `size` bytes, though `all_bytes` may have more or fewer.
fn runs_after(head: Run, horizon: Horizon, size: Size, all_bytes: [u8]) -> List<Run> {
  edge = outer_edge(head.first, horizon, size)
  if head.end == edge.end or horizon.is_reached_by(head, size) { return [] }
  stored = all_bytes.first_items(size)
  rewinder = Rewinder(stored)
  expected = boundary(horizon.end(), stored.size)
  finds =
    outside_damaged_lines(head, search(head, edge, horizon, stored, rewinder), expected, stored)
  runs = settle(head, finds, edge, expected.first, stored)

  var later = List<Run>()
  for at, run in runs {
    if at > 0 { later.push(run) }
    later += runs_between(run, runs.get(at + 1) else expected, stored, rewinder)
  }

  later
}

// Returns the head and the finds that can be believed, in order.
fn settle(head: Run, finds: [Find], edge: Run, expected: Size, stored: [u8]) -> List<Run> {
  // The longest come first, since a stray copy of a disk block is outside any line too.
  var certain: List<Run> = [head, edge], uncertain = List<Find>()
  for find in finds.sorted_by(each => (not each.is_at_end, -each.run.count())) {
    if find.may_be_chance or not (find.is_at_end or find.run.has_line_feed(stored)) {
      uncertain.push(find)
    } else if part_among(certain, find.run, stored) is some(run) {
      certain.insert(place_among(certain, run), run)
    }
  }

  uncertain.sort_by(find => find.run.offset)
  fitting =
    uncertain.filter_map(find => Find { ..find, run: try part_among(certain, find.run, stored) })
  _ = certain.pop()
  runs = (certain + undisputed(fitting, stored)).sorted_by(run => run.offset)

  // Nothing follows the last line to contradict the frames that it holds.
  for at in place_among(runs, certain[certain.size - 1])..runs.size {
    if runs[at].end > expected and may_be_in_last_line(runs[at - 1], runs[at], stored) {
      return copy runs[..at]
    }
  }

  runs
}

fn place_among(runs: [Run], run: Run) -> Size {
  runs.partition_point(each => each.offset <= run.offset)
}

// Returns the run's records that belong between its neighbors in the list. It may only have others
// if it repeats a neighbor, as when a block was copied twice.
fn part_among(runs: [Run], run: Run, stored: [u8]) -> Run? {
  at = place_among(runs, run)
  (earlier, later) = (runs[at - 1], runs[at])
  first = max(run.first, earlier.end)
  end = min(run.end, later.first)
  if first >= end { return none }
  if first > run.first and not agree_on(first - 1, run, earlier, stored) { return none }
  if end < run.end and not agree_on(end, run, later, stored) { return none }
  run.part(first, end, stored)
}

fn agree_on(number: Size, one: Run, other: Run, stored: [u8]) -> Bool {
  one.part(number, number + 1, stored).bytes_in(stored)
    == other.part(number, number + 1, stored).bytes_in(stored)
}

// A run that may be chance isn't used, but it still casts doubt on those that it contradicts.
data Find { run: Run, is_at_end: Bool, may_be_chance: Bool }

fn search(head: Run, edge: Run, horizon: Horizon, stored: [u8], rewinder: Rewinder) -> List<Find> {
  var finds = List<Find>(), previous = head, furthest = head, was_guess = false
  var at = head.end_offset(), offsets_tried = 0

  // What's missing from a file reads as 0xff, and no frame begins there.
  last_start = stored.find_last_where(byte => byte != 0xff) else return finds
  while at <= last_start {
    // A stretch of one byte, as of zeros, is the same try again and again.
    if at == 0 or stored[at] != stored[at - 1] { offsets_tried += 1 }
    found = run_found_at(stored, rewinder, at, head.end, edge.end)
    at += 1
    run = found else continue

    if not is_within_reach(furthest, run, horizon) {
      if run.count() > 2 { at = run.end_offset() }  // Chance makes none so long.
      continue
    }

    is_far = is_too_far(previous, run, offsets_tried)
    is_at_end = horizon.is_reached_by(run, edge.offset)
    is_guess = run.count() == 1 and not is_at_end and not lengths_lead(previous, run, stored)
    if is_guess and (is_far or not follows_or_rivals(previous, run)) { continue }

    // Few frames end with the file, but a lone one has too many earlier numbers to choose from.
    if horizon is :estimate(_, _) and run.count() == 1 and run.first < previous.first { continue }

    if was_guess and is_far { finds[finds.size - 1].may_be_chance = true }
    finds.push(Find { run, is_at_end, may_be_chance: false })
    (previous, was_guess, at, offsets_tried) = (run, is_guess, run.end_offset(), 0)
    if run.end > furthest.end { furthest = run }
  }

  end = horizon.furthest_after(previous, edge.offset)
  if was_guess and is_too_far(previous, boundary(end, edge.offset), offsets_tried) {
    finds[finds.size - 1].may_be_chance = true
  }

  finds
}

// The run that begins at `offset` with any number in `first..end`.
fn run_found_at(stored: [u8], rewinder: Rewinder, offset: Size, first: Size, end: Size) -> Run? {
  // Noise has many long frames that are sound under some number, so those aren't read through.
  lone = try frame_found_at(stored, rewinder, offset, first, end)
  next = lone.end
  if frame_found_at(stored, rewinder, lone.end_offset(), next, min(next + 1, end)) is none {
    return lone
  }

  run_at(stored, offset, lone.first, end, stored.size)
}

fn frame_found_at(stored: [u8], rewinder: Rewinder, offset: Size, first: Size, end: Size) -> Run? {
  var input = cursor.new(stored[offset..])
  frame = try frames.next(edit input)

  // Otherwise a damaged byte just before a frame could pass for the start of its length.
  size = input.position()
  if size != frame.size() { return none }
  number = try frame.number(rewinder, offset + size, first, end)
  Run { first: number, end: number + 1, offset, size }
}

// Whether the run is long enough to show that as many records were removed as its numbers imply.
fn is_within_reach(earlier: Run, run: Run, horizon: Horizon) -> Bool {
  room = most_records_in(run.offset - earlier.end_offset())
  removed = run.first - earlier.end - room
  if removed <= 0 or run.end == horizon.end() { return true }
  if horizon is :estimate(_, some(limit)) and run.first >= limit { return false }

  removed <= reach_per_record * run.count()
}

// Two runs leave so few numbers between them that a lone frame there can be believed, even if bytes
// were removed on each side of it.
fn runs_between(earlier: Run, later: Run, stored: [u8], rewinder: Rewinder) -> List<Run> {
  (first, end) = (earlier.end, later.first)
  var finds = List<Find>(), at = earlier.end_offset()
  if first >= end or is_too_far(earlier, later, later.offset - at) { return [] }
  while at < later.offset {
    found = run_found_at(stored[..later.offset], rewinder, at, first, end)
    at = found?.end_offset() else (at + 1)
    if found is some(run) {
      finds.push(Find { run, is_at_end: false, may_be_chance: false })
    }
  }

  undisputed(outside_damaged_lines(earlier, finds, later, stored), stored)
}

// Leaves out the runs inside a damaged line, where that's all that lies between two others.
fn outside_damaged_lines(head: Run, finds: [Find], last: Run, stored: [u8]) -> List<Find> {
  var kept = List<Find>()
  for find in finds {
    drop_line_before(find.run, head, edit kept, stored)
    kept.push(find)
  }

  drop_line_before(last, head, edit kept, stored)
  kept
}

fn drop_line_before(later: Run, head: Run, edit finds: List<Find>, stored: [u8]) {
  for at, inner in reverse finds {
    if inner.run.end_offset() == later.offset or inner.run.has_line_feed(stored) { return }
    earlier = if at == 0 { head } else { finds[at - 1].run }
    number = earlier.end
    if later.first == number + 1
        and frames.is_one_frame(stored[earlier.end_offset()..later.offset], number) {
      finds.truncate(at)
      return
    }
  }
}

// Whether the run has moved, and what follows the earlier one reads as a line that takes it in.
fn may_be_in_last_line(earlier: Run, run: Run, stored: [u8]) -> Bool {
  if earlier.can_precede(run) { return false }
  rest = stored[earlier.end_offset()..]
  var input = cursor.new(rest)
  length = input.varint_size() catch _ { 0 }
  length >= run.end_offset() - earlier.end_offset() - input.position()
    or frames.is_one_frame(rest, earlier.end)
}

fn is_too_far(earlier: Run, later: Run, offsets_tried: Int) -> Bool {
  offsets_tried > max_tries / max((later.first - earlier.end).abs(), 1)
}

// A rival has one of the same numbers, and so shows that the earlier run may be inside a line. The
// very next number follows however many bytes were added.
fn follows_or_rivals(earlier: Run, later: Run) -> Bool {
  earlier.can_precede(later) or earlier.first <= later.first <= earlier.end
}

// If the damaged records between two runs have kept their lengths, nothing was left to chance.
fn lengths_lead(earlier: Run, later: Run, stored: [u8]) -> Bool {
  var gap = cursor.new(stored[earlier.end_offset()..later.offset])
  for _ in earlier.end..later.first {
    if frames.next(edit gap) is none { return false }
  }

  gap.rest.is_empty() and later.first > earlier.end
}

// Any of these runs may be inside a line. So of each, only the records that are in order with all
// of the others are kept.
fn undisputed(all_finds: [Find], stored: [u8]) -> List<Run> {
  finds = without_repeats(all_finds, stored)
  var firsts = List<Size>(), highest = 0
  for find in finds {
    firsts.push(max(highest, find.run.first))
    highest = max(highest, find.run.end)
  }

  var kept = List<Run>(), lowest = Int.max_value()
  for at, find in reverse finds {
    end = min(lowest, find.run.end)
    lowest = min(lowest, find.run.first)
    if not find.may_be_chance and firsts[at] < end {
      kept.push(find.run.part(firsts[at], end, stored))
    }
  }

  kept.reversed()
}

// A run doesn't dispute the one before it by having the same frames again.
fn without_repeats(finds: [Find], stored: [u8]) -> List<Find> {
  var kept = List<Find>()
  for find in finds {
    var first = find.run.first
    if kept.last()?.run is some(last)
        and last.first <= first < last.end
        and agree_on(first, last, find.run, stored) {
      first = last.end
    }

    end = find.run.end
    if first < end {
      kept.push(Find { ..find, run: find.run.part(first, end, stored) })
    }
  }

  kept
}
