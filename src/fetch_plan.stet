// Decides which of a bundle's blocks to fetch together.
import ./index { Block }
import ./policy { Prices }

// One request, for the needed blocks at `from..to` and whatever lies between them.
pub data Fetch { from: Size, to: Size, offset: Size, size: Size }

fn is_worth_joining(gap: Int, prices: Prices) -> Bool {
  prices.cost(requests: 0, bytes: gap) < prices.cost(requests: 1, bytes: 0)
}

// What the unneeded bytes just before `needed[at]` would cost.
spec fn gap_cost(needed: [Block], at: Int, prices: Prices) -> Int {
  require 1 <= at < needed.size

  (needed[at].offset - needed[at - 1].offset - needed[at - 1].records.size) * prices.byte
}

// The fetch has exactly its blocks' bytes, and the gaps between them. Each of those costs less than
// a request, and the gap before it doesn't.
pub spec fn is_fair(fetch: Fetch, needed: [Block], prices: Prices) -> Bool {
  fetch.from < fetch.to <= needed.size
    and fetch.offset == needed[fetch.from].offset
    and fetch.offset + fetch.size == needed[fetch.to - 1].offset + needed[fetch.to - 1].records.size
    and (fetch.from == 0 or gap_cost(needed, fetch.from, prices) >= prices.request)
    and every at in fetch.from + 1..fetch.to { gap_cost(needed, at, prices) < prices.request }
}

// The fetches take the first `count` blocks, each once and in order.
spec fn share_out(fetches: [Fetch], count: Int) -> Bool {
  if fetches.is_empty() { return count == 0 }
  fetches[0].from == 0
    and fetches[fetches.size - 1].to == count
    and every at in 1..fetches.size { fetches[at - 1].to == fetches[at].from }
}

spec fn charge(size: Int, prices: Prices) -> Int { prices.request + size * prices.byte }

// `needed` has to be in the bundle's order.
pub fn plan(needed: [Block], prices: Prices) -> List<Fetch> {
  claim share_out(result, needed.size)
  claim every fetch in result { is_fair(fetch, needed, prices) }

  // Joining never raises the bill.
  claim result.sum(fetch => charge(fetch.size, prices))
    <= needed.sum(block => charge(block.records.size, prices))

  var fetches = List<Fetch>()
  for at, block in needed {
    invariant share_out(fetches, at)
    invariant every fetch in fetches { is_fair(fetch, needed, prices) }
    invariant fetches.sum(fetch => charge(fetch.size, prices))
      <= needed[..at].sum(each => charge(each.records.size, prices))

    if at > 0 and is_worth_joining(block.offset - needed[at - 1].end_offset(), prices) {
      edit fetch = fetches[fetches.size - 1]
      fetch = Fetch { ..fetch, to: at + 1, size: block.end_offset() - fetch.offset }
    } else {
      fetches.push(Fetch { from: at, to: at + 1, offset: block.offset, size: block.records.size })
    }
  }

  fetches
}
