// A read's progress. Every record leaves through here, wherever it was found, and only the one
// that's due next can leave. So a retry or a change of source can't repeat or skip a record.
import cursor
import io
import ./catalog { Extent }
import ./frames
import ./salvage
import ./selection { Range, Selection, covers }

pub port Output {
  record(number: Size, bytes: [u8])
  flush() fails io.Error  // fails if any record was lost on its way out
}

// The numbers of the records that the current call has output.
pub spec fn output_numbers() -> [Size] { Output.record.calls.map(call => call.args.number) }

pub spec fn is_rising(numbers: [Size]) -> Bool {
  every i in 1..numbers.size { numbers[i - 1] < numbers[i] }
}

// Whatever the ranges have before one of the numbers is among them too.
pub spec fn skips_none(numbers: [Size], ranges: [Range]) -> Bool {
  opaque
  every later in numbers {
    every number: Size {
      if covers(ranges, number) and number < later { numbers.has(number) }
    }
  }
}

// `stored` begins with the extent's frames, just as they were written for these records.
spec fn is_intact(extent: Extent, stored: [u8], records: [List<u8>]) -> Bool {
  records.size == extent.end - extent.first
    and frames.frames_of(extent.first, records).is_prefix_of(stored)
}

pub type Delivery {
  pub readonly selection: Selection,
  pub readonly due: Size?,  // the next record to deliver, or none when the read is finished
  pub readonly delivered: ProofOnly<List<Size>> = proof_only([]),
}
  claim is_rising(@delivered)
  claim if @due is some(due) { @selection.has(due) }
  claim every number: Size {
    @delivered.has(number) == (@selection.has(number) and not (@due is some(due) and due <= number))
  }

  claim skips_none(@delivered, @selection.ranges)

pub fn Delivery.new(selection: Selection) -> Delivery {
  claim result.selection == selection and result.delivered.is_empty()

  Delivery { selection, due: selection.first_from(0) }
}

// Delivers the selected records of `extent` from `stored`, which should be its frames. It stops at
// the first one that's damaged, which is then still due.
pub fn Delivery.deliver_from(edit self, extent: Extent, stored: [u8]) {
  claim @selection == old @selection
  claim @delivered == old @delivered + output_numbers()
  claim before Output.record(number, record) { frames.holds_record(stored, number, record) }

  // If nothing is damaged, it gives each record the bytes that were stored for it, and doesn't
  // stop.
  claim before Output.record(number, record) {
    every records: List<List<u8>> {
      if is_intact(extent, stored, records) { records.get(number - extent.first) == record }
    }
  }

  claim every records: List<List<u8>> {
    if is_intact(extent, stored, records) and not (old self).is_due_before(extent.first) {
      not @is_due_before(extent.end)
    }
  }

  @deliver_by_lengths(extent, stored, sure_of: extent.first)
  if not @is_due_before(extent.end) { return }

  head = salvage.first_run(extent, stored)
  @deliver_by_lengths(head.extent(), stored, sure_of: head.end)

  // The search is only of use for what's beyond the first run.
  if not @is_due_before(extent.end) or @is_due_before(head.end) { return }
  for run in salvage.later_runs(extent, stored, head) {
    if @is_due_before(run.first) { return }
    @deliver_by_lengths(run.extent(), stored[run.offset..], sure_of: run.end)
  }
}

// It skips the records that aren't wanted without checking them, which is quick. But a damaged
// length can lead anywhere, so for a record after `sure_of` it has to confirm where it has landed.
fn Delivery.deliver_by_lengths(edit self, extent: Extent, stored: [u8], sure_of: Size) {
  claim @selection == old @selection
  claim @delivered == old @delivered + output_numbers()
  claim before Output.record(number, record) { frames.holds_record(stored, number, record) }
  claim before Output.record(number, record) {
    every records: List<List<u8>> {
      if is_intact(extent, stored, records) { records.get(number - extent.first) == record }
    }
  }

  claim if not (old self).is_due_before(extent.first) { not @is_due_before(extent.first) }
  claim every records: List<List<u8>> {
    if is_intact(extent, stored, records)
        and not (old self).is_due_before(extent.first)
        and sure_of >= extent.end {
      not @is_due_before(extent.end)
    }
  }

  var input = cursor.new(stored), last_sure = sure_of
  for number in extent.first..extent.end {
    invariant input.rest.size <= stored.size and last_sure >= sure_of
    invariant input.rest == stored[stored.size - input.rest.size..]
    invariant (old self).is_due_before(extent.first) or not @is_due_before(number)
    invariant every records: List<List<u8>> {
      if is_intact(extent, stored, records) {
        frames.frames_of(number, records[number - extent.first..]).is_prefix_of(input.rest)
      }
    }

    prove every records: List<List<u8>> {
      if is_intact(extent, stored, records) {
        frames.frame_of(number, records[number - extent.first]).is_prefix_of(input.rest)
      }
    }

    if not @is_due_before(extent.end) { return }
    offset = input.position()
    frame = frames.next(edit input) else return
    if @due != number { continue }
    record = frame.record(number) else return
    if number > last_sure {
      last_sure = salvage.confirm(extent, stored, number, offset) else return
    }

    last_sure = max(last_sure, number + 1)
    prove frame.ends_at(stored, stored.size - input.rest.size)
    proof frames.sound_frame_is_held(frame, stored, stored.size - input.rest.size, number, record)
    @deliver(number, record)
  }
}

// Whether any record from `first` up to `end` is selected, and hasn't been delivered.
pub fn Delivery.owes_any(self, first: Size, end: Size) -> Bool {
  claim result == any number in first..end { @selection.has(number) and not @delivered.has(number) }

  @due is some(due) and @selection.overlaps(max(first, due), end)
}

pub fn Delivery.is_due_before(self, end: Size) -> Bool { @due is some(due) and due < end }

fn Delivery.deliver(edit self, number: Size, record: [u8]) {
  proved require @due == number
  claim @selection == old @selection
  claim output_numbers() == [number] and @delivered == old @delivered + [number]

  Output.record(number, record)
  @delivered = proof_only(@delivered + [number])
  @due = @selection.first_from(number + 1)
}
