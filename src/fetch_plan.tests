import ./catalog { Extent }

type Small = Int where 0 <= it <= 12

// For each block, the gap before it and its size.
type Layout = List<(Small, Small)> where it.size <= 7

fn blocks_of(layout: [(Small, Small)]) -> List<Block> {
  var blocks = List<Block>(), offset = 0
  for number, (gap, size) in layout {
    blocks.push(Block {
      records: Extent { first: number, end: number + 1, size },
      offset: offset + gap,
    })

    offset += gap + size
  }

  blocks
}

test "a gap that costs exactly as much as a request isn't fetched" {
  fetches = plan(blocks_of([(1, 10), (4, 10), (5, 10), (0, 10)]), Prices { request: 10, byte: 2 })
  expect fetches == [
    Fetch { from: 0, to: 2, offset: 1, size: 24 },
    Fetch { from: 2, to: 4, offset: 30, size: 20 },
  ]
}

test "free bytes join everything, and free requests nothing" {
  blocks = blocks_of([(0, 1), (12, 1), (0, 1)])
  expect plan(blocks, Prices { request: 1, byte: 0 }).size == 1
  expect plan(blocks, Prices { request: 0, byte: 1 }).size == 3
}

expect not is_worth_joining(1 << 56, Prices { request: 0xffff_ffff, byte: 0xffff_ffff })

test "no other way of joining is cheaper" (layout: Layout, request: Small, byte: Small) {
  // Each bit of `joins` says whether a block is joined to the one before it.
  costs = List.filled_by(1 << layout.size, joins => {
    var cost = 0
    for at, (gap, size) in layout {
      cost += size * byte
        + if at > 0 and ((joins >> at) & 1) == 1 { gap * byte } else { 3 * request }
    }

    cost
  })

  fetches = plan(blocks_of(layout), Prices { request: u32(3 * request), byte: u32(byte) })
  expect costs.min() == fetches.sum(fetch => 3 * request + fetch.size * byte)
}
