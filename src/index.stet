// A bundle's index stays on the local disk, and says where each block of its records is.
import bytes { Bytes }
import cursor
import ./catalog { Extent }
import ./checksummed
import ./frames
import ./salvage

// Some neighboring records, whose frames begin at `offset` in their bundle.
pub data Block { records: Extent, offset: Size }

pub fn Block.end_offset(self) -> Int { @offset + @records.size }

// What's saved of a block. The rest follows from the blocks before it.
pub data Entry { count: Size, size: Size }

pub type Index { first: Size, entries: List<Entry> = [] }

Index is Bytes { is_saved = true }

// Starts the index of a bundle that begins with this record.
pub fn Index.new(first: Size) -> Index { Index { first } }

// Cuts the next segment into blocks of at least `block_size` bytes, apart from its last. Returns
// whether all of its records are sound.
pub fn Index.add_segment(edit self, segment: Extent, stored: [u8], block_size: Size) -> Bool {
  head = salvage.first_run(segment, stored)
  var block_first = segment.first, block_offset = 0

  // A read trusts the edges of a block. So one never ends after a damaged record, or after a sound
  // frame that might be inside a damaged line.
  later = salvage.later_runs(segment, stored, head)
  for run in [head] + later.filter(run => salvage.is_outside_any_line(run, segment, stored)) {
    var input = cursor.new(stored[run.offset..])
    for number in run.first..run.end {
      _ = frames.next(edit input)
      end_offset = run.offset + input.position()
      size = end_offset - block_offset
      if size >= block_size and number + 1 < segment.end {
        @entries.push(Entry { count: number + 1 - block_first, size })
        (block_first, block_offset) = (number + 1, end_offset)
      }
    }
  }

  @entries.push(Entry { count: segment.end - block_first, size: segment.size - block_offset })
  head.end == segment.end
}

pub fn Index.encode(self) -> List<u8> { checksummed.wrap(bytes.encode(self)) }

// The index of these blocks, with one more for whatever the bundle has after them.
pub fn Index.of(bundle: Extent, blocks: [Block]) -> Index {
  var entries = blocks.map(block => {
    Entry { count: block.records.end - block.records.first, size: block.records.size }
  })

  end = blocks.last()?.records.end else bundle.first
  size = bundle.size - entries.sum(entry => entry.size)
  if end < bundle.end { entries.push(Entry { count: bundle.end - end, size }) }
  Index { first: bundle.first, entries }
}

// Returns the record after an index's last, or none if `saved` is damaged.
pub fn decode_end(saved: [u8]) -> Size? {
  index = try bytes.try_decode<Index>(try checksummed.unwrap(saved))
  Size.of(index.first + index.entries.sum(entry => entry.count))
}

// The blocks share out the records from `first` up to `end`, and `size` bytes, in order.
pub spec fn lie_end_to_end(blocks: [Block], first: Int, end: Int, size: Int) -> Bool {
  last = blocks.last() else return first == end and size == 0
  blocks[0].records.first == first
    and blocks[0].offset == 0
    and last.records.end == end
    and last.offset + last.records.size == size
    and every at in 1..blocks.size {
      blocks[at].records.first == blocks[at - 1].records.end
        and blocks[at].offset == blocks[at - 1].offset + blocks[at - 1].records.size
    }
}

// Returns none if `saved` is damaged, or is the index of another bundle.
pub fn decode_blocks(saved: [u8], bundle: Extent) -> List<Block>? {
  claim if result is some(blocks) {
    lie_end_to_end(blocks, bundle.first, bundle.end, bundle.size)
  }

  index = try bytes.try_decode<Index>(try checksummed.unwrap(saved))
  if index.first != bundle.first { return none }

  var blocks = List<Block>(), first = bundle.first, offset = 0
  for entry in index.entries {
    invariant lie_end_to_end(blocks, bundle.first, first, offset)

    end = first + entry.count
    if end > bundle.end or offset + entry.size > bundle.size { return none }
    blocks.push(Block { records: Extent { first, end, size: entry.size }, offset })
    (first, offset) = (end, offset + entry.size)
  }

  if first == bundle.end and offset == bundle.size { blocks } else { none }
}
