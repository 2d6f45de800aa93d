// Appends records, seals segments as they fill, and makes room when space runs low.
import io
import ./catalog { Catalog, Extent }
import ./frames
import ./hot { HotFolder }
import ./space { LowOnSpace }

pub port Receipts {
  acknowledge(added: Extent) fails io.Error
}

spec fn acknowledged_count() -> Int {
  Receipts.acknowledge.calls.sum(call => call.args.added.end - call.args.added.first)
}

// The latest write put the group's frames at the end of the log, and the latest catalog and
// count have them.
spec fn was_committed(hot: HotFolder, added: Extent, group: [List<u8>]) -> Bool {
  last HotFolder.extend_segment(hot, was, framed) returned _
    and was.open.end == added.first
    and framed == frames.frames_of(added.first, group)
    and last HotFolder.save(hot, saved) returned _
    and saved.open.first == was.open.first
    and saved.open.end == added.end
    and saved.open.size == was.open.size + framed.size
    and last HotFolder.save_count(hot, added.end) returned _
}

// Stores the records in order, a segment at a time, and acknowledges each group once it's durable.
// It doesn't use cold storage while there's room.
pub fn append(hot: HotFolder, records: [List<u8>]) {
  // A range is only acknowledged once the next of the records are durable under its numbers.
  claim before Receipts.acknowledge(added) {
    done = acknowledged_count()
    records.slice(done, done + added.end - added.first) is some(group)
      and was_committed(hot, added, group)
  }

  claim if succeeds { acknowledged_count() == records.size }

  // Whoever is uploading may make room for it, so it never waits long for their lock.
  claim before HotFolder.lock_uploads(_, wait) { wait <= 1s }

  var stored = 0
  while stored < records.size {
    invariant stored == acknowledged_count() and 0 <= stored <= records.size

    outcome = hot.change(
      (edit catalog) => fill_segment(hot, edit catalog, records[stored..])
    ) catch LowOnSpace { shortfall } {
      space.make_room(hot, shortfall) catch e {
        Log.line("hotcold: local space is low, and none could be freed")
        fail e
      }

      continue
    }

    if outcome is some(added) {
      Receipts.acknowledge(added)
      stored += added.end - added.first
    }
  }
}

// Writes as many of the records as fit in the open segment and on the disk, and returns them. An
// empty segment takes one of any size. If the segment is full, it only seals it. That's committed
// before the next file is made, so a crash can't leave a file that the catalog doesn't know of.
fn fill_segment(hot: HotFolder, edit catalog: Catalog, records: [List<u8>]) -> Extent? {
  claim before HotFolder.extend_segment(_, _, bytes) {
    (old catalog).sealed.sum(segment => segment.size) + (old catalog).open.size + bytes.size
      <= (old catalog).policy.budget
  }

  open = catalog.open
  free = hot.free_space()
  room = min(catalog.policy.segment_size, catalog.policy.budget) - open.size

  // A file that a snapshot shares counts as full, since the disk may have no room for a copy of it.
  if not open.is_empty() and (frames.size_of(records[0]) > room or hot.is_linked(open)) {
    space.check_room(catalog, 0, free)  // Saving the catalog takes space too.
    hot.seal_open(edit catalog)
    return none
  }

  limit = min(room, space.largest_write(catalog, free))
  var framed = List<u8>(), count = 0
  for at, record in records {
    invariant count == at and framed == frames.frames_of(open.end, records[..count])

    proof frames.one_more_frame(open.end, records[..count + 1])
    if count > 0 and framed.size + frames.size_of(record) > limit { break }
    frames.put(edit framed, open.end + count, record)
    count += 1
  }

  space.check_room(catalog, framed.size, free)
  hot.extend_segment(catalog, framed)
  catalog.add_records(count, framed.size)
  Extent { first: open.end, end: open.end + count, size: framed.size }
}
