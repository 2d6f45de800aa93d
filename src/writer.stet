// Appends records, and seals segments as they fill.
import ./catalog { Catalog, Extent }
import ./frames
import ./hot { HotFolder }

// Stores the records in order, a segment at a time, and acknowledges each group once it's durable.
pub fn append(hot: HotFolder, records: [List<u8>], acknowledge: fn(Extent)) {
  var stored = 0
  while stored < records.size {
    added = hot.change((edit catalog) => fill_segment(hot, edit catalog, records[stored..]))
    acknowledge(added)
    stored += added.end - added.first
  }
}

pub fn seal(hot: HotFolder) { hot.change((edit catalog) => seal_open(hot, edit catalog)) }

fn seal_open(hot: HotFolder, edit catalog: Catalog) {
  hot.trim_segment(catalog.open)
  catalog.seal()
}

// Writes as many of the records as fit in one segment. One that's too large gets its own.
fn fill_segment(hot: HotFolder, edit catalog: Catalog, records: [List<u8>]) -> Extent {
  segment_size = catalog.policy.segment_size
  if catalog.open.size + frames.size_of(records[0]) > segment_size { seal_open(hot, edit catalog) }

  open = catalog.open
  var framed = List<u8>(), count = 0
  for record in records {
    if count > 0 and open.size + framed.size + frames.size_of(record) > segment_size { break }
    frames.put(edit framed, open.end + count, record)
    count += 1
  }

  catalog.add_records(count, framed.size)
  hot.extend_segment(open, framed)
  Extent { first: open.end, end: open.end + count, size: framed.size }
}
