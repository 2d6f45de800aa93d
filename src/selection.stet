// Which records a read asks for. Its ranges may come in any order, and may overlap.

// The records from `first` up to, but not including, `end`.
pub data Range { first: Size, end: Size }

pub spec fn covers(ranges: [Range], number: Int) -> Bool {
  any range in ranges { range.first <= number < range.end }
}

spec fn is_merged(ranges: [Range]) -> Bool {
  (every range in ranges { range.first < range.end }) and every j in 0..ranges.size {
    every i in 0..j { ranges[i].end < ranges[j].first }
  }
}

pub type Selection { pub readonly ranges: List<Range> }
  claim is_merged(@ranges)

pub spec fn Selection.has(self, number: Int) -> Bool { covers(@ranges, number) }

pub fn Selection.of(ranges: [Range]) -> Selection {
  claim every number: Int { result.has(number) == covers(ranges, number) }

  ascending = ranges.sorted_by(range => range.first)
  var merged = List<Range>()
  for at, range in ascending {
    invariant every number: Int { covers(merged, number) == covers(ascending[..at], number) }

    merge(edit merged, range)
  }

  Selection { ranges: merged }
}

fn merge(edit merged: List<Range>, range: Range) {
  proved require is_merged(merged)
  proved require if merged.last() is some(last) { last.first <= range.first }
  claim is_merged(merged)
  claim if merged.last() is some(last) { last.first <= range.first }
  claim every number: Int {
    covers(merged, number) == (covers(old merged, number) or range.first <= number < range.end)
  }

  if range.first >= range.end { return }
  if merged.last() is some(last) and range.first <= last.end {
    merged[merged.size - 1].end = max(last.end, range.end)
  } else {
    merged.push(range)
  }
}

// Returns the lowest selected number that's at least `from`.
pub fn Selection.first_from(self, from: Size) -> Size? {
  claim if result is some(found) { found >= from and @has(found) }
  claim every number: Int {
    if number >= from and @has(number) { result is some(found) and found <= number }
  }

  range = try @ranges.get(@ranges.partition_point(range => range.end <= from))
  max(range.first, from)
}

// Whether any record from `first` up to `end` is selected.
pub fn Selection.overlaps(self, first: Size, end: Size) -> Bool {
  claim result == any number in first..end { @has(number) }

  @first_from(first) is some(found) and found < end
}

// Returns the parts of the range that aren't selected, in order.
pub fn Selection.gaps_in(self, whole: Range) -> List<Range> {
  // Nothing that's missing is overlooked.
  claim every number in whole.first..whole.end { @has(number) or covers(result, number) }
  claim every gap in result { whole.first <= gap.first and gap.end <= whole.end }

  var gaps = List<Range>(), first = whole.first
  for range in @ranges[@ranges.partition_point(each => each.end <= whole.first)..] {
    if range.first >= whole.end { break }
    if first < range.first { gaps.push(Range { first, end: range.first }) }
    first = range.end
  }

  if first < whole.end { gaps.push(Range { first, end: whole.end }) }
  gaps
}

pub fn Selection.has_all(self, ranges: [Range]) -> Bool {
  ranges.all(range => @gaps_in(range).is_empty())
}
