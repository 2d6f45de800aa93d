// Settles which runs are real. A damaged line may have held frames as its text, and a disk block
// may have been copied to the wrong place, so runs that aren't chance can still contradict each
// other.
import cursor
import ./chance { Find }
import ./frames
import ./runs { Run }

// Returns the head and the finds that can be believed, in order.
pub fn settle(head: Run, finds: [Find], edge: Run, expected: Size, stored: [u8]) -> List<Run> {
  // The longest come first, since a stray copy of a disk block is outside any line too.
  var certain: List<Run> = [head, edge], uncertain = List<Find>()
  for find in finds.sorted_by(each => (not each.is_at_end, -each.run.count())) {
    if find.may_be_chance or not (find.is_at_end or find.run.has_line_feed(stored)) {
      uncertain.push(find)
    } else if part_among(certain, find.run, stored) is some(run) {
      certain.insert(place_among(certain, run), run)
    }
  }

  uncertain.sort_by(find => find.run.offset)
  fitting =
    uncertain.filter_map(find => Find { ..find, run: try part_among(certain, find.run, stored) })
  _ = certain.pop()
  runs = (certain + undisputed(fitting, stored)).sorted_by(run => run.offset)

  // Nothing follows the last line to contradict the frames that it holds.
  for at in place_among(runs, certain[certain.size - 1])..runs.size {
    if runs[at].end > expected and may_be_in_last_line(runs[at - 1], runs[at], stored) {
      return copy runs[..at]
    }
  }

  runs
}

fn place_among(runs: [Run], run: Run) -> Size {
  runs.partition_point(each => each.offset <= run.offset)
}

// Returns the run's records that belong between its neighbors in the list. It may only have others
// if it repeats a neighbor, as when a block was copied twice.
fn part_among(runs: [Run], run: Run, stored: [u8]) -> Run? {
  at = place_among(runs, run)
  (earlier, later) = (runs[at - 1], runs[at])
  first = max(run.first, earlier.end)
  end = min(run.end, later.first)
  if first >= end { return none }
  if first > run.first and not agree_on(first - 1, run, earlier, stored) { return none }
  if end < run.end and not agree_on(end, run, later, stored) { return none }
  run.part(first, end, stored)
}

fn agree_on(number: Size, one: Run, other: Run, stored: [u8]) -> Bool {
  one.part(number, number + 1, stored).bytes_in(stored)
    == other.part(number, number + 1, stored).bytes_in(stored)
}

// Any of these runs may be inside a line. So of each, only the records that are in order with all
// of the others are kept.
pub fn undisputed(all_finds: [Find], stored: [u8]) -> List<Run> {
  finds = without_repeats(all_finds, stored)
  var firsts = List<Size>(), highest = 0
  for find in finds {
    firsts.push(max(highest, find.run.first))
    highest = max(highest, find.run.end)
  }

  var kept = List<Run>(), lowest = Int.max_value()
  for at, find in reverse finds {
    end = min(lowest, find.run.end)
    lowest = min(lowest, find.run.first)
    if not find.may_be_chance and firsts[at] < end {
      kept.push(find.run.part(firsts[at], end, stored))
    }
  }

  kept.reversed()
}

// A run doesn't dispute the one before it by having the same frames again.
fn without_repeats(finds: [Find], stored: [u8]) -> List<Find> {
  var kept = List<Find>()
  for find in finds {
    var first = find.run.first
    if kept.last()?.run is some(last)
        and last.first <= first < last.end
        and agree_on(first, last, find.run, stored) {
      first = last.end
    }

    end = find.run.end
    if first < end {
      kept.push(Find { ..find, run: find.run.part(first, end, stored) })
    }
  }

  kept
}

// Leaves out the runs inside a damaged line, where that's all that lies between two others.
pub fn outside_damaged_lines(head: Run, finds: [Find], last: Run, stored: [u8]) -> List<Find> {
  var kept = List<Find>()
  for find in finds {
    drop_line_before(find.run, head, edit kept, stored)
    kept.push(find)
  }

  drop_line_before(last, head, edit kept, stored)
  kept
}

fn drop_line_before(later: Run, head: Run, edit finds: List<Find>, stored: [u8]) {
  for at, inner in reverse finds {
    if inner.run.end_offset() == later.offset or inner.run.has_line_feed(stored) { return }
    earlier = if at == 0 { head } else { finds[at - 1].run }
    number = earlier.end
    if later.first == number + 1
        and frames.is_one_frame(stored[earlier.end_offset()..later.offset], number) {
      finds.truncate(at)
      return
    }
  }
}

// Whether the run has moved, and what follows the earlier one reads as a line that takes it in.
fn may_be_in_last_line(earlier: Run, run: Run, stored: [u8]) -> Bool {
  if earlier.can_precede(run) { return false }
  rest = stored[earlier.end_offset()..]
  var input = cursor.new(rest)
  length = input.varint_size() catch _ { 0 }
  length >= run.end_offset() - earlier.end_offset() - input.position()
    or frames.is_one_frame(rest, earlier.end)
}
