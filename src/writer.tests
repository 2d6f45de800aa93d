import system { FakeDisk }
import ./cold { Cold }
import ./harness { IgnoredReceipts }
import ./policy { Policy, default_policy }
import ./upload { Digest }

// Unlike a cold folder, it takes up none of the fake disk.
type ColdInMemory { parts: Map<Int, List<u8>> = Map(), objects: Map<Text, List<u8>> = Map() }

ColdInMemory is Cold {
  fn put_part(edit self, _object: Str, part: Size, bytes: [u8]) -> Cold.put_part {
    @parts[part] = copy bytes
    :done
  }

  fn assemble(edit self, object: Str, digests: [Digest]) -> Cold.assemble {
    @objects[object] = List.filled_by(digests.size, part => @parts[part]).flat_map(bytes => bytes)
    :done
  }

  fn discard_parts(self, _object: Str) -> Cold.discard_parts { :done }

  fn fetch(self, object: Str, offset: Size, size: Size) -> Cold.fetch {
    :ok(copy @objects[object][offset..offset + size])
  }

  fn list(self) -> Cold.list { panic("an append lists nothing") }

  fn list_stores(self) -> Cold.list_stores { panic("an append lists nothing") }
}

with Fs, Disk, FileInfo, FileControl = FakeDisk.new(), Cold = ColdInMemory {}
with Receipts = IgnoredReceipts {}

// There's always room for one record, beside the catalog and the indexes.
type Room = Size where 1500 <= it <= 9000

test "the longest records get through the least room, beside a catalog of their bundles" {
  hot = HotFolder("hot", "cold")
  policy = Policy { ..default_policy, budget: 1500, segment_size: 1500 }
  hot.create(Catalog("cold", policy), () => {})
  Fs.free_bytes = policy.keep_free + 1500
  append(hot, List.filled(40, List.filled(455, u8('x'))))
  expect hot.load().record_count() == 40
}

test "an input of any size gets through any room that's larger than its records" (
  spare: Room,
  budget: Room,
  segment_size: Room,
  lengths: List<u8>,
) {
  hot = HotFolder("hot", "cold")
  policy = Policy { ..default_policy, budget, segment_size }
  hot.create(Catalog("cold", policy), () => {})
  Fs.free_bytes = policy.keep_free + spare

  records = lengths.first_items(40).map(length => List.filled(200 + Int(length), u8('x')))
  append(hot, records)
  expect hot.load().record_count() == records.size
}
