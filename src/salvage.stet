// Finds the sound records among damaged ones. Damage may add or remove bytes too, so where a frame
// is says little about its number.
//
// search.stet turns up runs, and a run may be false in three ways. Enough noise has a lone frame in
// it by chance, and frames that are all damaged alike can be sound under other numbers. chance.stet
// judges those two. A damaged line may also have held frames as its text, which disputes.stet
// settles. So a run is only used if the bytes around it show that it's real.
import ./catalog { Extent }
import ./chance { Find, Judge }
import ./disputes { outside_damaged_lines, settle, undisputed }
import ./horizon { Horizon }
import ./runs { Run, boundary, run_at }
import ./search { Search }

// Each number that's searched for slows the search through noise. These would take over a gigabyte.
const max_removed = 1 << 28

// A line has no LF, while about one checksum in 64 does. So all but short runs show by themselves
// that they aren't the inside of a line.
pub fn is_outside_any_line(run: Run, extent: Extent, stored: [u8]) -> Bool {
  Horizon.exact(extent.end).is_reached_by(run, extent.size) or run.has_line_feed(stored)
}

// Checks that this record really starts at `offset`, without looking at what comes before. Returns
// the first record that the check didn't reach.
pub fn confirm(extent: Extent, stored: [u8], number: Size, offset: Size) -> Size? {
  run = run_at(stored, offset, number, extent.end, offset + stored[offset..].find_or_end('\n'))
  if is_outside_any_line(run, extent, stored) { run.end } else { none }
}

// The run that the extent starts with, which is all of it if nothing is damaged.
pub fn first_run(extent: Extent, stored: [u8]) -> Run {
  run_at(stored, 0, extent.first, extent.end, stored.size)
}

// Returns the runs that follow the first one, in order.
pub fn later_runs(extent: Extent, stored: [u8], head: Run) -> List<Run> {
  runs_after(head, :exact(extent.end), extent.size, stored)
}

// Returns all the runs of a file. The first may be empty.
pub fn runs_of_file(first: Size, stored: [u8], horizon: Horizon) -> List<Run> {
  head = run_at(stored, 0, first, outer_edge(first, horizon, stored.size).end, stored.size)
  [head] + runs_after(head, horizon, stored.size, stored)
}

// No run is looked for beyond this number or this offset.
fn outer_edge(first: Size, horizon: Horizon, size: Size) -> Run {
  removed = if horizon is :exact(_) { 0 } else { max_removed }
  boundary(horizon.furthest_after(boundary(first, 0), size) + removed, size)
}

// The records should take `size` bytes, though `all_bytes` may have more or fewer.
fn runs_after(head: Run, horizon: Horizon, size: Size, all_bytes: [u8]) -> List<Run> {
  edge = outer_edge(head.first, horizon, size)
  if head.end == edge.end or horizon.is_reached_by(head, size) { return [] }
  stored = all_bytes.first_items(size)
  search = Search(stored)
  expected = boundary(horizon.end(), stored.size)

  // At first nearly any number could come next, so each run has to show that it isn't chance.
  var judge = Judge(head, horizon, size, stored)
  tries = search.between(head, edge, (run, tries_so_far) => judge.consider(run, tries_so_far))
  finds = outside_damaged_lines(head, judge.into_finds(tries), expected, stored)
  runs = settle(head, finds, edge, expected.first, stored)

  // The runs that are settled leave gaps, and some of those are too narrow for chance.
  var later = List<Run>()
  for at, run in runs {
    if at > 0 { later.push(run) }
    next = runs.get(at + 1) else expected
    if chance.is_narrow(run, next) { later += runs_in_narrow_gap(search, run, next, stored) }
  }

  later
}

// Even a lone frame is believed here, and even if bytes were removed on each side of it.
fn runs_in_narrow_gap(search: Search, earlier: Run, later: Run, stored: [u8]) -> List<Run> {
  var finds = List<Find>()
  _ = search.between(earlier, later, (run, _) => {
    finds.push(Find { run, is_at_end: false, may_be_chance: false })
    true
  })

  undisputed(outside_damaged_lines(earlier, finds, later, stored), stored)
}
