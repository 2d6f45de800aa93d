type Small = Int where 0 <= it <= 12

test "a selection has the numbers of its ranges, each once and in order" (
  pairs: List<(Small, Small)>,
) {
  selection = Selection.of(pairs.map(((first, end)) => Range { first, end }))
  var found = List<Int>(), from = 0
  while selection.first_from(from) is some(number) {
    found.push(number)
    from = number + 1
  }

  all_numbers = List.filled_by(13, number => Int(number))
  expect found == all_numbers.filter(number => pairs.any(((first, end)) => first <= number < end))
}

test "a range overlaps a selection only if they share a record" {
  selection = Selection.of([Range { first: 4, end: 6 }])
  expect selection.overlaps(0, 5) and selection.overlaps(5, 9)
  expect not selection.overlaps(0, 4) and not selection.overlaps(6, 9)
  expect not selection.overlaps(5, 5)
}

test "a range's gaps are its numbers that aren't selected" (
  pairs: List<(Small, Small)>,
  first: Small,
  end: Small,
) {
  selection = Selection.of(pairs.map(((from, size)) => Range { first: from, end: from + size / 4 }))
  gaps = selection.gaps_in(Range { first, end })
  expect Selection.of(gaps).ranges == gaps
  for number in 0..30 {
    expect gaps.any(gap => gap.first <= number < gap.end)
      == (first <= number < end and not selection.overlaps(number, number + 1))
  }
}
