import ./samples { extent, stored }

// Each block's first record and offset.
fn starts(index: Index, bundle: Extent) -> List<(Size, Size)>? {
  (try decode_blocks(index.encode(), bundle)).map(block => (block.records.first, block.offset))
}

test "blocks are cut at their size, and at the end of each segment" {
  var index = Index(4)
  for segment in [extent(4, 9), extent(9, 13)] {
    expect index.add_segment(segment, stored(segment.first, segment.end), 15)
  }

  expect starts(index, extent(4, 13)) == [(4, 0), (6, 20), (8, 40), (9, 50), (11, 70)]
}

test "an index doesn't fit any other bundle" {
  var index = Index(4)
  expect index.add_segment(extent(4, 9), stored(4, 9), 15)
  expect starts(index, each(extent(5, 10), extent(4, 8), extent(4, 10))) is none
}

test "a damaged record is reported, and doesn't end a block" {
  var index = Index(0), damaged = stored(0, 4)
  damaged[each(10, 13)] ^= 1  // That's its length, or its text.
  expect not index.add_segment(extent(0, 4), damaged, 1)
  expect starts(index, extent(0, 4)) == [(0, 0), (1, 10), (3, 30)]
}

test "a segment that was cut short is reported, and its last block covers what's lost" {
  var index = Index(0)
  expect not index.add_segment(extent(0, 4), stored(0, 4)[..15], 1)
  expect starts(index, extent(0, 4)) == [(0, 0), (1, 10)]
}
