// Finds the sound records among damaged ones. Nothing marks where a frame starts, so past a damaged
// one, each offset is tried. What turns up is a run: sound frames whose numbers follow on.
//
// Damage may add or remove bytes too, so a run's offset says little about its numbers.
//
// A run may be false in three ways. A damaged line may have held frames as its text, enough noise
// has a lone frame in it by chance, and frames that are all damaged alike can be sound under other
// numbers. So a run is only used if the bytes around it settle the matter.
import cursor
import ./catalog { Extent }
import ./crc_rewind { Rewinder }
import ./disputes { outside_damaged_lines, settle, undisputed }
import ./frames
import ./horizon { Horizon }
import ./runs { Run, boundary, most_records_in, run_at }

// Each offset and number that's tried has one chance in 2^32 of a false frame. A lone frame is
// believed if it took no more tries than this to reach from either side, which keeps the chance
// below about one in a thousand for the worst size of noise.
const max_tries = 1 << 21

// A run is believed to follow this many removed records for each that it has. A damaged frame is
// that close by a chance of one in 2^18, and frames that are damaged alike seldom make a long run.
const reach_per_record = 1 << 14

// Each number that's searched for slows the search through noise. These would take over a gigabyte.
const max_removed = 1 << 28

// A line has no LF, while about one checksum in 64 does. So all but short runs show by themselves
// that they aren't the inside of a line.
pub fn is_outside_any_line(run: Run, extent: Extent, stored: [u8]) -> Bool {
  Horizon.exact(extent.end).is_reached_by(run, extent.size) or run.has_line_feed(stored)
}

// Checks that this record really starts at `offset`, without looking at what comes before. Returns
// the first record that the check didn't reach.
pub fn confirm(extent: Extent, stored: [u8], number: Size, offset: Size) -> Size? {
  run = run_at(stored, offset, number, extent.end, offset + stored[offset..].find_or_end('\n'))
  if is_outside_any_line(run, extent, stored) { run.end } else { none }
}

// The run that the extent starts with, which is all of it if nothing is damaged.
pub fn first_run(extent: Extent, stored: [u8]) -> Run {
  run_at(stored, 0, extent.first, extent.end, stored.size)
}

// Returns the runs that follow the first one, in order.
pub fn later_runs(extent: Extent, stored: [u8], head: Run) -> List<Run> {
  runs_after(head, :exact(extent.end), extent.size, stored)
}

// Returns all the runs of a file. The first may be empty.
pub fn runs_of_file(first: Size, stored: [u8], horizon: Horizon) -> List<Run> {
  head = run_at(stored, 0, first, outer_edge(first, horizon, stored.size).end, stored.size)
  [head] + runs_after(head, horizon, stored.size, stored)
}

// No run is looked for beyond this number or this offset.
fn outer_edge(first: Size, horizon: Horizon, size: Size) -> Run {
  removed = if horizon is :exact(_) { 0 } else { max_removed }
  boundary(horizon.furthest_after(boundary(first, 0), size) + removed, size)
}

// The records should take `size` bytes, though `all_bytes` may have more or fewer.
fn runs_after(head: Run, horizon: Horizon, size: Size, all_bytes: [u8]) -> List<Run> {
  edge = outer_edge(head.first, horizon, size)
  if head.end == edge.end or horizon.is_reached_by(head, size) { return [] }
  stored = all_bytes.first_items(size)
  rewinder = Rewinder(stored)
  expected = boundary(horizon.end(), stored.size)
  finds =
    outside_damaged_lines(head, search(head, edge, horizon, stored, rewinder), expected, stored)
  runs = settle(head, finds, edge, expected.first, stored)

  var later = List<Run>()
  for at, run in runs {
    if at > 0 { later.push(run) }
    later += runs_between(run, runs.get(at + 1) else expected, stored, rewinder)
  }

  later
}

// A run that may be chance isn't used, but it still casts doubt on those that it contradicts.
pub data Find { run: Run, is_at_end: Bool, may_be_chance: Bool }

fn search(head: Run, edge: Run, horizon: Horizon, stored: [u8], rewinder: Rewinder) -> List<Find> {
  var finds = List<Find>(), previous = head, furthest = head, was_guess = false
  var at = head.end_offset(), offsets_tried = 0

  // What's missing from a file reads as 0xff, and no frame begins there.
  last_start = stored.find_last_where(byte => byte != 0xff) else return finds
  while at <= last_start {
    // A stretch of one byte, as of zeros, is the same try again and again.
    if at == 0 or stored[at] != stored[at - 1] { offsets_tried += 1 }
    found = run_found_at(stored, rewinder, at, head.end, edge.end)
    at += 1
    run = found else continue

    if not is_within_reach(furthest, run, horizon) {
      if run.count() > 2 { at = run.end_offset() }  // Chance makes none so long.
      continue
    }

    is_far = is_too_far(previous, run, offsets_tried)
    is_at_end = horizon.is_reached_by(run, edge.offset)
    is_guess = run.count() == 1 and not is_at_end and not lengths_lead(previous, run, stored)
    if is_guess and (is_far or not follows_or_rivals(previous, run)) { continue }

    // Few frames end with the file, but a lone one has too many earlier numbers to choose from.
    if horizon is :estimate(_, _) and run.count() == 1 and run.first < previous.first { continue }

    if was_guess and is_far { finds[finds.size - 1].may_be_chance = true }
    finds.push(Find { run, is_at_end, may_be_chance: false })
    (previous, was_guess, at, offsets_tried) = (run, is_guess, run.end_offset(), 0)
    if run.end > furthest.end { furthest = run }
  }

  end = horizon.furthest_after(previous, edge.offset)
  if was_guess and is_too_far(previous, boundary(end, edge.offset), offsets_tried) {
    finds[finds.size - 1].may_be_chance = true
  }

  finds
}

// The run that begins at `offset` with any number in `first..end`.
fn run_found_at(stored: [u8], rewinder: Rewinder, offset: Size, first: Size, end: Size) -> Run? {
  // Noise has many long frames that are sound under some number, so those aren't read through.
  lone = try frame_found_at(stored, rewinder, offset, first, end)
  next = lone.end
  if frame_found_at(stored, rewinder, lone.end_offset(), next, min(next + 1, end)) is none {
    return lone
  }

  run_at(stored, offset, lone.first, end, stored.size)
}

fn frame_found_at(stored: [u8], rewinder: Rewinder, offset: Size, first: Size, end: Size) -> Run? {
  var input = cursor.new(stored[offset..])
  frame = try frames.next(edit input)

  // Otherwise a damaged byte just before a frame could pass for the start of its length.
  size = input.position()
  if size != frame.size() { return none }
  number = try frame.number(rewinder, offset + size, first, end)
  Run { first: number, end: number + 1, offset, size }
}

// Whether the run is long enough to show that as many records were removed as its numbers imply.
fn is_within_reach(earlier: Run, run: Run, horizon: Horizon) -> Bool {
  room = most_records_in(run.offset - earlier.end_offset())
  removed = run.first - earlier.end - room
  if removed <= 0 or run.end == horizon.end() { return true }
  if horizon is :estimate(_, some(limit)) and run.first >= limit { return false }

  removed <= reach_per_record * run.count()
}

// Two runs leave so few numbers between them that a lone frame there can be believed, even if bytes
// were removed on each side of it.
fn runs_between(earlier: Run, later: Run, stored: [u8], rewinder: Rewinder) -> List<Run> {
  (first, end) = (earlier.end, later.first)
  var finds = List<Find>(), at = earlier.end_offset()
  if first >= end or is_too_far(earlier, later, later.offset - at) { return [] }
  while at < later.offset {
    found = run_found_at(stored[..later.offset], rewinder, at, first, end)
    at = found?.end_offset() else (at + 1)
    if found is some(run) {
      finds.push(Find { run, is_at_end: false, may_be_chance: false })
    }
  }

  undisputed(outside_damaged_lines(earlier, finds, later, stored), stored)
}

fn is_too_far(earlier: Run, later: Run, offsets_tried: Int) -> Bool {
  offsets_tried > max_tries / max((later.first - earlier.end).abs(), 1)
}

// A rival has one of the same numbers, and so shows that the earlier run may be inside a line. The
// very next number follows however many bytes were added.
fn follows_or_rivals(earlier: Run, later: Run) -> Bool {
  earlier.can_precede(later) or earlier.first <= later.first <= earlier.end
}

// If the damaged records between two runs have kept their lengths, nothing was left to chance.
fn lengths_lead(earlier: Run, later: Run, stored: [u8]) -> Bool {
  var gap = cursor.new(stored[earlier.end_offset()..later.offset])
  for _ in earlier.end..later.first {
    if frames.next(edit gap) is none { return false }
  }

  gap.rest.is_empty() and later.first > earlier.end
}
