// What the operator chooses for a store. It's kept in the catalog.

const kib = 1024
const mib = 1024 * kib

pub type ByteCount = Size where it >= 1

pub data Policy { segment_size: ByteCount }

pub const default_policy = Policy { segment_size: 8 * mib }
