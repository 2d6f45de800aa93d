// Judges whether the runs that a search turns up could have come about by chance.
import cursor
import ./frames
import ./horizon { Horizon }
import ./runs { Run, boundary, most_records_in }

// Each offset and number that's tried has one chance in 2^32 of a false frame. A lone frame is
// believed if it took no more tries than this to reach from either side, which keeps the chance
// below about one in a thousand for the worst size of noise.
const max_tries = 1 << 21

// A run is believed to follow this many removed records for each that it has. A damaged frame is
// that close by a chance of one in 2^18, and frames that are damaged alike seldom make a long run.
const reach_per_record = 1 << 14

// A run that may be chance isn't used, but it still casts doubt on those that it contradicts.
pub data Find { run: Run, is_at_end: Bool, may_be_chance: Bool }

// The latest run that was kept. It's a guess if nothing but the few tries before it speaks for it.
data Latest { run: Run, tries: Int, is_guess: Bool }

// Weighs each run of one search against those that it has kept so far.
pub type Judge {
  horizon: Horizon,
  size: Size,  // of the bytes that the records should take
  stored: [u8],
  latest: Latest,
  furthest: Run,  // the one that has the highest number
  finds: List<Find> = [],
}

pub fn Judge.new(head: Run, horizon: Horizon, size: Size, stored: [u8]) -> Judge {
  latest = Latest { run: head, tries: 0, is_guess: false }
  Judge { horizon, size, stored, latest, furthest: head }
}

// Keeps the run unless it's likely to be false. Returns whether its bytes are accounted for.
pub fn Judge.consider(edit self, run: Run, tries: Int) -> Bool {
  // A stray isn't kept, but chance makes none of more than two records.
  if not is_within_reach(@furthest, run, @horizon) { return run.count() > 2 }

  previous = @latest.run
  is_lone = run.count() == 1
  is_at_end = @horizon.is_reached_by(run, @size)
  is_guess = is_lone and not is_at_end and not lengths_lead(previous, run, @stored)
  if is_guess and (@is_far(run, tries) or not follows_or_rivals(previous, run)) { return false }

  // Few frames end with the file, but a lone one has too many earlier numbers to choose from.
  if is_lone and @horizon is :estimate(_, _) and run.first < previous.first { return false }

  @review_guess(run, tries)
  @finds.push(Find { run, is_at_end, may_be_chance: false })
  @latest = Latest { run, tries, is_guess }
  if run.end > @furthest.end { @furthest = run }
  true
}

// Returns the runs that were kept, once the search has ended after this many tries.
pub fn Judge.into_finds(take self, tries: Int) -> List<Find> {
  @review_guess(boundary(@horizon.furthest_after(@latest.run, @size), @size), tries)
  @finds
}

// A guess has to be near what comes after it too.
fn Judge.review_guess(edit self, next: Run, tries: Int) {
  if @latest.is_guess and @is_far(next, tries) { @finds[@finds.size - 1].may_be_chance = true }
}

fn Judge.is_far(self, next: Run, tries: Int) -> Bool {
  is_too_far(@latest.run, next, tries - @latest.tries)
}

// Whether records are missing between two runs, with so few numbers and offsets to choose from that
// any frame there can be believed.
pub fn is_narrow(earlier: Run, later: Run) -> Bool {
  earlier.end < later.first and not is_too_far(earlier, later, later.offset - earlier.end_offset())
}

// Whether the run is long enough to show that as many records were removed as its numbers imply.
fn is_within_reach(earlier: Run, run: Run, horizon: Horizon) -> Bool {
  room = most_records_in(run.offset - earlier.end_offset())
  removed = run.first - earlier.end - room
  if removed <= 0 or run.end == horizon.end() { return true }
  if horizon is :estimate(_, some(limit)) and run.first >= limit { return false }

  removed <= reach_per_record * run.count()
}

fn is_too_far(earlier: Run, later: Run, tries: Int) -> Bool {
  tries > max_tries / max((later.first - earlier.end).abs(), 1)
}

// A rival has one of the same numbers, and so shows that the earlier run may be inside a line. The
// very next number follows however many bytes were added.
fn follows_or_rivals(earlier: Run, later: Run) -> Bool {
  earlier.can_precede(later) or earlier.first <= later.first <= earlier.end
}

// If the damaged records between two runs have kept their lengths, nothing was left to chance.
fn lengths_lead(earlier: Run, later: Run, stored: [u8]) -> Bool {
  var gap = cursor.new(stored[earlier.end_offset()..later.offset])
  for _ in earlier.end..later.first {
    if frames.next(edit gap) is none { return false }
  }

  gap.rest.is_empty() and later.first > earlier.end
}
