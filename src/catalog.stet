// The catalog says which records exist and where they are. Saving it is what commits a change, so
// bytes that it doesn't mention are a crash's leftovers.
import bytes { Bytes }
import ./policy { Policy }

// The records from `first` up to, but not including, `end`, whose frames take `size` bytes.
pub data Extent { first: Size, end: Size, size: Size } where first <= end

pub fn Extent.is_empty(self) -> Bool { @first == @end }

// Whether the extents hold each record from `first` up to `end` once, in order.
pub fn is_run(extents: [Extent], first: Size, end: Size) -> Bool {
  if extents.is_empty() { return first == end }
  extents[0].first == first
    and extents[extents.size - 1].end == end
    and (extents.all(extent => extent.first < extent.end))
    and every i in 1..extents.size { extents[i - 1].end == extents[i].first }
}

pub type Catalog {
  pub policy: Policy,
  pub readonly sealed: List<Extent>,  // local segments that will never change, oldest first
  pub readonly open: Extent,          // the local segment that appends go to
}
  claim is_run(@sealed, first_of(@sealed, @open), @open.first)

pub Catalog is Bytes { is_saved = true }

fn first_of(sealed: [Extent], open: Extent) -> Size { sealed.first()?.first else open.first }

pub fn Catalog.new(policy: Policy) -> Catalog {
  Catalog { policy, sealed: [], open: Extent { first: 0, end: 0, size: 0 } }
}

pub fn Catalog.record_count(self) -> Size { @open.end }

pub fn Catalog.first_local(self) -> Size { first_of(@sealed, @open) }

pub fn Catalog.local_size(self) -> Int { @sealed.sum(segment => segment.size) + @open.size }

// Returns the local segment that holds this record.
pub fn Catalog.segment_with(self, number: Size) -> Extent? {
  if @open.first <= number < @open.end { @open } else { extent_with(@sealed, number) }
}

fn extent_with(run: [Extent], number: Size) -> Extent? {
  extent = try run.get(run.partition_point(each => each.end <= number))
  if extent.first <= number { extent } else { none }
}

// Commits `count` records that have been written at the end of the open segment.
pub fn Catalog.add_records(edit self, count: Size, size: Size) {
  @open = Extent { first: @open.first, end: @open.end + count, size: @open.size + size }
}

// Does nothing if the open segment is empty.
pub fn Catalog.seal(edit self) {
  claim @record_count() == (old self).record_count() and @open.is_empty()

  if @open.is_empty() { return }
  @sealed.push(@open)
  @open = Extent { first: @open.end, end: @open.end, size: 0 }
}
