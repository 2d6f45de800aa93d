// Keeps the local segments within their budget, and the disk from filling.
import ./catalog { Catalog }
import ./failure { Failure }
import ./hot { HotFolder }
import ./offload

// This many bytes of segments have to be dropped before a write can go ahead.
pub data LowOnSpace { shortfall: Int }

// The most that one write could take, once every segment had been dropped.
pub fn largest_write(catalog: Catalog, free: Int?) -> Int {
  bytes = free else return catalog.policy.budget
  min(catalog.policy.budget, bytes + catalog.local_size() - catalog.policy.keep_free)
}

// Fails unless `size` more bytes fit. `free` is the disk's free space, if the disk says.
pub fn check_room(catalog: Catalog, size: Size, free: Int?) {
  claim succeeds
    == (catalog.local_size() + size <= catalog.policy.budget
      and not (free is some(bytes) and bytes - size < catalog.policy.keep_free))

  if size > catalog.policy.budget { fail Failure.record_too_large(catalog.record_count()) }
  over_budget = catalog.local_size() + size - catalog.policy.budget
  over_disk = if free is some(bytes) { catalog.policy.keep_free + size - bytes } else { 0 }

  // Nothing is dropped if even dropping everything wouldn't be enough.
  if over_disk > catalog.local_size() { fail Failure.disk_full }
  shortfall = max(over_budget, over_disk)
  if shortfall > 0 { fail LowOnSpace { shortfall } }
}

// Takes the cheapest step toward freeing `shortfall` bytes. The caller then has to check again.
pub fn make_room(hot: HotFolder, shortfall: Int) {
  catalog = hot.load()
  if catalog.droppable() is not none {
    drop_segments(hot, shortfall)
  } else if not catalog.sealed.is_empty() {
    offload.step_toward_copy(hot, catalog.first_local(), limit: catalog.record_count())
  } else {
    hot.seal()
  }
}

// The files go before the catalog is saved, so this works on a disk that's completely full. After a
// crash in between, reads fall back on the cold copies, and the next drop catches the catalog up.
fn drop_segments(hot: HotFolder, shortfall: Int) {
  hot.change((edit catalog) => {
    var freed = 0
    while freed < shortfall and catalog.drop_oldest() is some(segment) {
      hot.remove_segment(segment)
      freed += segment.size
    }
  })
}
