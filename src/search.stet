// Looks for runs in damaged bytes. Nothing marks where a frame starts, so each offset is tried, and
// a frame's checksum gives its number. Whether a run is real is for the caller to say.
import cursor
import ./crc_rewind { Rewinder }
import ./frames
import ./runs { Run, run_at }

pub type Search { stored: [u8], rewinder: Rewinder }

pub fn Search.new(stored: [u8]) -> Search { Search { stored, rewinder: Rewinder(stored) } }

// Offers each run whose bytes and numbers lie between two others, in order, with the tries that the
// search has made so far. If `accounts_for` returns true, no run is looked for inside that one.
// Returns how many tries it made in all.
pub fn Search.between(self, earlier: Run, later: Run, accounts_for: fn(Run, Int) -> Bool) -> Int {
  stored = @stored.first_items(later.offset)
  var at = earlier.end_offset(), tries = 0

  // What's missing from a file reads as 0xff, and no frame begins there.
  last_start = stored.find_last_where(byte => byte != 0xff) else return tries
  while at <= last_start {
    // A stretch of one byte, as of zeros, is the same try again and again.
    if at == 0 or stored[at] != stored[at - 1] { tries += 1 }
    found = run_found_at(stored, @rewinder, at, earlier.end, later.first)
    at = if found is some(run) and accounts_for(run, tries) { run.end_offset() } else { at + 1 }
  }

  tries
}

// The run that begins at `offset` with any number in `first..end`.
fn run_found_at(stored: [u8], rewinder: Rewinder, offset: Size, first: Size, end: Size) -> Run? {
  // Noise has many long frames that are sound under some number, so those aren't read through.
  lone = try frame_found_at(stored, rewinder, offset, first, end)
  next = lone.end
  if frame_found_at(stored, rewinder, lone.end_offset(), next, min(next + 1, end)) is none {
    return lone
  }

  run_at(stored, offset, lone.first, end, stored.size)
}

fn frame_found_at(stored: [u8], rewinder: Rewinder, offset: Size, first: Size, end: Size) -> Run? {
  var input = cursor.new(stored[offset..])
  frame = try frames.next(edit input)

  // Otherwise a damaged byte just before a frame could pass for the start of its length.
  size = input.position()
  if size != frame.size() { return none }
  number = try frame.number(rewinder, offset + size, first, end)
  Run { first: number, end: number + 1, offset, size }
}
