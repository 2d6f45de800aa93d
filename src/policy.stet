// What the operator chooses for a store. It's kept in the catalog.

const kib = 1024
const mib = 1024 * kib

pub type ByteCount = Size where it >= 1

// What cold storage charges for each request and for each byte moved, in any one unit.
pub data Prices { request: u32, byte: u32 }

pub fn Prices.cost(self, requests: Int, bytes: Int) -> i128 {
  i128(requests) * i128(@request) + i128(bytes) * i128(@byte)
}

pub data Policy {
  budget: ByteCount,     // for the local segments together
  keep_free: ByteCount,  // on the local disk
  segment_size: ByteCount,
  bundle_size: ByteCount,
  part_size: ByteCount,
  block_size: ByteCount,
  prices: Prices,
}

pub const default_policy = Policy {
  budget: 1024 * mib,
  keep_free: 16 * mib,
  segment_size: 8 * mib,
  bundle_size: 64 * mib,
  part_size: 8 * mib,
  block_size: 16 * kib,
  prices: Prices { request: 50_000, byte: 1 },
}
