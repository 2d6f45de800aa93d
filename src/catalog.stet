// The catalog says which records exist and where they are. Saving it is what commits a change, so
// bytes that it doesn't mention are a crash's leftovers.
//
// A segment is open, then sealed, then part of an upload, then verified, and at last dropped from
// the local disk. Segments go through each stage oldest first:
//
//     record 0            first_local()        verified_end()                    record_count()
//     |---------------- bundles ---------------|--- upload ---|
//                         |------------------- sealed -------------------|- open -|
//
// Only a recovery leaves gaps among the bundles or the segments, where their files were gone.
import bytes { Bytes }
import codec
import ./policy { Policy }
import ./selection { Range }
import ./upload { Stage, Upload }

// The records from `first` up to, but not including, `end`, whose frames take `size` bytes.
pub data Extent { first: Size, end: Size, size: Size } where first <= end

// It's shown as the range that `read` would take.
pub Extent is Shown {
  fn text(self) -> Text { "{@first}-{@end - 1}" }
}

pub Extent is Bytes

pub fn Extent.is_empty(self) -> Bool { @first == @end }

pub fn Extent.range(self) -> Range { Range { first: @first, end: @end } }

// The fingerprint comes from the bundle's bytes and a random salt. So if a store is copied or
// restored, the uploads that it then begins can't replace or disturb the original's.
pub data Bundle { records: Extent, fingerprint: u64 }

pub fn Bundle.object_name(self) -> Text { "{@records.first.zero_pad(17)}-{@fingerprint.hex(16)}" }

// Returns the first record and the fingerprint, or none if no bundle could have this name.
pub fn parse_object_name(name: Str) -> (Size, u64)? {
  (digits, some(hash)) = name.cut('-') else return none
  first = try parse_first(digits)
  fingerprint = try (try codec.from_hex(hash)).be64(0)
  if fingerprint.hex(16) == hash { (first, fingerprint) } else { none }
}

// Reads the number that a file's name begins with.
pub fn parse_first(digits: Str) -> Size? {
  if digits.size == 17 { Size.of(try digits.parse_digits(10)) } else { none }
}

// The records from `first` up to `end`, and the bundle to read them from.
pub data Stretch { first: Size, end: Size, bundle: Bundle }

pub fn Stretch.range(self) -> Range { Range { first: @first, end: @end } }

// Whether the extents are in order, come before `end`, and hold no record twice.
pub fn is_in_order(extents: [Extent], end: Size) -> Bool {
  (extents.all(extent => extent.first < extent.end <= end))
    and every i in 1..extents.size { extents[i - 1].end <= extents[i].first }
}

pub type Catalog {
  pub readonly bucket: Text,  // this store's own folder in cold storage
  pub policy: Policy,
  pub readonly bundles: List<Bundle>,  // in cold storage, and verified
  pub readonly upload: Upload?,
  pub readonly sealed: List<Extent>,  // local segments that will never change
  pub readonly open: Extent,          // the local segment that appends go to

  // What a recovery found, in order: records that `bundles` had no intact copy of and another
  // bundle did, and records that had none anywhere.
  pub readonly spares: List<Stretch> = [],
  pub readonly lost: List<Range> = [],

  // The bundles that lacked an intact copy of a record when they were last read. An earlier version
  // listed none, so the list says nothing of those before `unchecked_end`, or of any if that's
  // none.
  damaged: List<Bundle> = [],
  unchecked_end: Size? = none,
}
  claim is_in_order(@bundles.map(bundle => bundle.records), @open.first)
  claim is_in_order(@sealed, @open.first)
  claim every method except [record_verified] { @bundles == old @bundles }

  // An upload keeps the digests that it began with.
  claim every method except [begin_upload] {
    if @upload is some(now) {
      (old @upload) is some(was) and now == Upload { ..was, stage: now.stage }
    }
  }

pub Catalog is Bytes {
  is_saved = true
  damaged as "suspects"
  unchecked_end as "suspects_from"
}

fn end_of(bundles: [Bundle]) -> Size { bundles.last()?.records.end else 0 }

pub fn Catalog.new(bucket: Str, policy: Policy) -> Catalog {
  open = Extent { first: 0, end: 0, size: 0 }
  Catalog { bucket, policy, bundles: [], upload: none, sealed: [], open, unchecked_end: 0 }
}

// The fields of a catalog that a recovery works out. Each segment that ends by the last bundle's
// end has to have a verified copy.
pub data Layout {
  bundles: List<Bundle>,
  spares: List<Stretch>,
  sealed: List<Extent>,
  open: Extent,
  lost: List<Range>,
  damaged: List<Bundle>,
  unchecked_end: Size,
}

pub fn Catalog.rebuilt(self, take layout: Layout) -> Catalog {
  require is_in_order(layout.bundles.map(bundle => bundle.records), layout.open.first)
  require is_in_order(layout.sealed, layout.open.first)

  Layout { bundles, spares, sealed, open, lost, damaged, unchecked_end } = take layout
  Catalog { ..self, bundles, spares, sealed, open, lost, damaged, unchecked_end }
}

// What the catalog knows of one of its bundles.
pub type Condition =
  | intact     // it had all of its records when it was last read
  | unchecked  // it may be an earlier version's, which noted no damage
  | doubtful   // it's damaged, or only some of its records are read from it

pub fn Catalog.condition_of(self, bundle: Bundle) -> Condition {
  Extent { first, end, .. } = bundle.records
  spare = @spare_from(first)
  is_used_whole = spare == Stretch { first, end, bundle }
    or ((spare?.first else end) >= end and (@loss_from(first)?.first else end) >= end)
  if not is_used_whole or @damaged.has(bundle) { return :doubtful }
  if @unchecked_end is some(checked) and checked <= first { :intact } else { :unchecked }
}

// The first spare that isn't wholly before this record.
fn Catalog.spare_from(self, number: Size) -> Stretch? {
  @spares.get(@spares.partition_point(each => each.end <= number))
}

// The first loss that isn't wholly before this record.
fn Catalog.loss_from(self, number: Size) -> Range? {
  @lost.get(@lost.partition_point(each => each.end <= number))
}

pub fn Catalog.record_count(self) -> Size { @open.end }

pub fn Catalog.first_local(self) -> Size { @sealed.first()?.first else @open.first }

pub fn Catalog.verified_end(self) -> Size { end_of(@bundles) }

pub fn Catalog.local_size(self) -> Int { @sealed.sum(segment => segment.size) + @open.size }

// Each bundle is where it was, and so is each local segment that has no verified copy.
pub spec fn Catalog.keeps_records_of(self, was: Catalog) -> Bool {
  @bucket == was.bucket
    and was.bundles.is_prefix_of(@bundles)
    and @spares == was.spares
    and (every segment in was.sealed { @sealed.has(segment) or segment.end <= @verified_end() })
    and (@sealed.has(was.open)
      or (@open.first == was.open.first
        and @open.end >= was.open.end
        and @open.size >= was.open.size))
}

// Returns the local segment that holds this record.
pub fn Catalog.segment_with(self, number: Size) -> Extent? {
  if @open.first <= number < @open.end { return @open }
  segment = try @sealed.get(@sealed.partition_point(each => each.end <= number))
  if segment.first <= number { segment } else { none }
}

// Returns where the first segment that isn't wholly before this record begins.
pub fn Catalog.next_local(self, number: Size) -> Size {
  @sealed.get(@sealed.partition_point(each => each.end <= number))?.first else @open.first
}

// Returns the bundle to read this record from, and how far that goes for the records after it.
pub fn Catalog.cold_copy(self, number: Size) -> Stretch? {
  claim if result is some(found) { @spares.has(found) or @bundles.has(found.bundle) }
  claim if result is some(found) and @spares.is_empty() and @lost.is_empty() {
    found.end == found.bundle.records.end
  }

  spare = @spare_from(number)
  if spare is some(next) and next.first <= number { return next }
  bundle = try @bundles.get(@bundles.partition_point(each => each.records.end <= number))
  Extent { first, end, .. } = bundle.records

  // There's no use in paying for a record that's known to be lost.
  loss = @loss_from(number)
  stop = min(end, min(spare?.first else end, loss?.first else end))
  if first <= number < stop { Stretch { first, end: stop, bundle } } else { none }
}

pub fn Catalog.local_segments(self) -> List<Extent> { @sealed + [@open] }

pub fn Catalog.cold_bundles(self) -> Set<Bundle> {
  Set.of(@bundles + @spares.map(spare => spare.bundle))
}

pub fn Catalog.is_lost(self, number: Size) -> Bool {
  @lost.any(range => range.first <= number < range.end)
}

// Commits `count` records that have been written at the end of the open segment.
pub fn Catalog.add_records(edit self, count: Size, size: Size) {
  @open = Extent { first: @open.first, end: @open.end + count, size: @open.size + size }
}

// Does nothing if the open segment is empty.
pub fn Catalog.seal(edit self) {
  claim @record_count() == (old self).record_count() and @open.is_empty()

  if @open.is_empty() { return }
  @sealed.push(@open)
  @open = Extent { first: @open.end, end: @open.end, size: 0 }
}

// They're some of the sealed segments, with none left out between them.
pub spec fn Catalog.has_sealed_run(self, segments: [Extent]) -> Bool {
  (every segment in segments { @sealed.has(segment) })
    and every at in 1..segments.size { segments[at - 1].end == segments[at].first }
}

// The oldest sealed segments with no verified copy, as many as it takes to reach the bundle size.
// They stop at `end`, or at a gap, since a bundle's records follow on from one another.
pub fn Catalog.segments_to_bundle(self, end: Size) -> List<Extent> {
  claim @has_sealed_run(result)

  var chosen = List<Extent>(), size = 0
  for segment in @sealed {
    if size >= @policy.bundle_size or segment.first >= end { break }
    if segment.end <= @verified_end() { continue }
    if chosen.last() is some(last) and last.end != segment.first { break }
    chosen.push(segment)
    size += segment.size
  }

  chosen
}

pub fn Catalog.segments_of(self, upload: Upload) -> List<Extent> {
  @sealed.filter(each => upload.records.first <= each.first < upload.records.end)
}

pub fn Catalog.begin_upload(edit self, take upload: Upload) {
  require @upload is none

  @upload = upload
}

pub fn Catalog.record_stage(edit self, take stage: Stage) {
  edit upload = @upload else panic("only the run that holds the upload lock can end an upload")
  upload.stage = stage
}

pub fn Catalog.cancel_upload(edit self) { @upload = none }

// Ends an upload that has been read back. Its segments may be dropped from now on.
pub fn Catalog.record_verified(edit self, upload: Upload) {
  require @upload == upload
  require @verified_end() <= upload.records.first < upload.records.end <= @open.first

  // No segment is passed over, which would then count as verified too.
  claim every each in @sealed {
    each.end <= (old self).verified_end() or each.first >= upload.records.first
  }

  claim @bundles
    == old @bundles + [Bundle { records: upload.records, fingerprint: upload.fingerprint }]
  claim upload.is_intact or @damaged.has(upload.bundle())

  if @next_local(@verified_end()) < upload.records.first { panic("a segment was passed over") }
  @bundles.push(upload.bundle())
  if not upload.is_intact { @damaged.push(upload.bundle()) }
  @upload = none
}

// Returns the oldest local segment, if it has a verified copy.
pub fn Catalog.droppable(self) -> Extent? {
  oldest = try @sealed.first()
  if oldest.end <= @verified_end() { oldest } else { none }
}

pub fn Catalog.drop_oldest(edit self) -> Extent? {
  claim if result is some(segment) { segment.end <= @verified_end() }

  oldest = try @droppable()
  @sealed.remove(0)
  oldest
}
