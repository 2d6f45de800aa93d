// Moves sealed segments to cold storage, a bundle at a time. Each step is recorded in the catalog
// once it's done, so a later run carries on where this one stopped. The catalog isn't locked
// during a request, so appends go on meanwhile.
import backoff { Backoff }
import io
import sha256
import ./catalog { Catalog, Extent }
import ./cold
import ./damage { is_damage_known }
import ./failure { Failure }
import ./hot { HotFolder }
import ./index { Index }
import ./upload { PartHasher, Stage, Upload }

// A part may be damaged on its way back, so it's fetched this often before the copy is blamed.
const read_back_attempts = 3

pub type Goal = full_bundles | every_segment

// Takes the next bundle as far as verified, and returns it. Returns none once the goal has been
// met. It waits for any other run that's uploading.
pub fn upload_bundle(hot: HotFolder, goal: Goal, accepts_damage: Bool = false) -> Extent? {
  _lock = hot.lock_uploads()
  catalog = hot.load()
  if catalog.upload is none {
    segments = catalog.segments_to_bundle(catalog.record_count())
    if segments.is_empty() or (goal is :full_bundles and not is_full(catalog, segments)) {
      return none
    }

    begin_upload(hot, catalog, segments, accepts_damage)
  }

  finish_upload(hot)
}

// A bundle that stops at a gap will never be any larger.
fn is_full(catalog: Catalog, segments: [Extent]) -> Bool {
  segments.sum(segment => segment.size) >= catalog.policy.bundle_size
    or segments[segments.size - 1].end < catalog.open.first
}

// Takes one step toward a verified copy of this record, so that its segment can be dropped. A new
// bundle only takes segments that begin before `limit`. The caller then has to look at the catalog
// again, since the step may only have been a short wait for another run that's uploading.
pub fn step_toward_copy(hot: HotFolder, record: Size, limit: Size) {
  // A run with a long backlog hardly ever lets go of the lock, and may verify enough early on.
  _lock = hot.lock_uploads(wait: 200ms) catch io.Error { reason: :busy, .. } { return }
  catalog = hot.load()
  if record < catalog.verified_end() { return }  // Another run did it while this one waited.
  if catalog.upload is none {
    segments = catalog.segments_to_bundle(limit)
    if segments.is_empty() { return }
    begin_upload(hot, catalog, segments, accepts_damage: false)
  }

  _ = finish_upload(hot)
}

spec fn bytes_read() -> [u8] {
  HotFolder.read_segment.calls.flat_map(call => call.result else [])
}

// A bundle is just its segments end to end, so it's never written out on the small local disk.
fn begin_upload(hot: HotFolder, catalog: Catalog, segments: [Extent], accepts_damage: Bool) {
  // The digests are of all that was read from these segments, each once and in order.
  claim before HotFolder.read_segment(_, segment) {
    segments.get(HotFolder.read_segment.calls.size) == segment
  }

  claim before Catalog.begin_upload(_, upload) {
    HotFolder.read_segment.calls.size == segments.size
      and segments.first()?.first == upload.records.first
      and segments.last()?.end == upload.records.end
      and upload.has_digests_of(bytes_read())
  }

  // Only the committed bytes go up, so they have to be all that the segment needs.
  claim before HotFolder.read_segment(_, segment) {
    last HotFolder.check_not_overgrown(_, _, segment) returned _
  }

  // A recovery takes an intact bundle on trust, so no damage may go up under that name.
  claim before Catalog.begin_upload(_, upload) {
    if upload.is_intact { not Index.add_segment returned false }
  }

  claim before PartHasher.add(_, added) {
    last Index.add_segment(_, segment, added, _) returned is_sound
      and (is_sound or accepts_damage or is_damage_known(catalog, segment, added) returned true)
  }

  var index = Index(segments[0].first), hasher = PartHasher(catalog.policy.part_size)
  var is_all_sound = true
  for at, segment in segments {
    invariant HotFolder.read_segment.calls.size == at and hasher.added == bytes_read()
    invariant hasher.added.size == segments[..at].sum(each => each.size)

    stored = hot.read_to_bundle(catalog, segment)
    is_sound = index.add_segment(segment, stored, catalog.policy.block_size)
    if not (is_sound or accepts_damage or is_damage_known(catalog, segment, stored)) {
      fail Failure.damaged_segment(segment.first)
    }

    if not is_sound { is_all_sound = false }
    hasher.add(stored)
  }

  records = Extent {
    first: segments[0].first,
    end: segments[segments.size - 1].end,
    size: segments.sum(segment => segment.size),
  }

  upload = Upload { ..hasher.into_upload(records, salt: Random.bytes(8)), is_intact: is_all_sound }
  hot.save_index(records, index)
  hot.change((edit latest) => latest.begin_upload(upload))
}

fn finish_upload(hot: HotFolder) -> Extent {
  var repairs = cold.patience()
  loop {
    catalog = hot.load()
    upload = catalog.upload else panic("only the run that holds the upload lock can end an upload")
    next_stage: Stage = match upload.stage {
      :sending(unsent) if not unsent.is_empty() => {
        send_part(hot, catalog, upload, unsent[0])
        :sending(copy unsent[1..])
      }
      :sending(_) => {
        bad_parts = assemble(upload)
        if bad_parts.is_empty() { :assembled } else { send_again(upload, bad_parts, edit repairs) }
      }
      :assembled => {
        bad_parts = read_back(upload)
        if bad_parts.is_empty() {
          cold.discard_parts(upload.object_name())
          hot.change((edit latest) => latest.record_verified(upload))
          return upload.records
        }

        send_again(upload, bad_parts, edit repairs)
      }
    }

    hot.change((edit latest) => latest.record_stage(next_stage))
  }
}

fn send_again(upload: Upload, take parts: List<Size>, edit repairs: Backoff) -> Stage {
  if not repairs.wait() { fail Failure.unverified(upload.records.first) }
  :sending(parts)
}

// Returns the parts to send again: the damaged ones, or all of them if cold storage has lost one.
fn assemble(upload: Upload) -> List<Size> {
  cold.assemble(upload.object_name(), upload.digests) catch :missing { upload.all_parts() }
}

fn send_part(hot: HotFolder, catalog: Catalog, upload: Upload, part: Size) {
  bytes = read_part(hot, catalog, upload, part)
  if sha256.sha256(bytes) != upload.digests[part] {
    // This upload could never be verified. Bundling again will name the damaged segment.
    cold.discard_parts(upload.object_name())
    hot.change((edit latest) => latest.cancel_upload())

    // This only chooses the message, since a segment that has grown calls for `recover`.
    for segment in catalog.segments_of(upload) { hot.check_not_overgrown(catalog, segment) }
    fail Failure.changed_since_bundled(upload.records.first)
  }

  cold.put_part(upload.object_name(), part, bytes)
}

// Whether the upload has each record that's intact in its segments, which may have been mended.
pub fn is_as_good_as_segments(hot: HotFolder, catalog: Catalog, upload: Upload) -> Bool {
  upload.is_intact
    or upload.all_parts()
      .all(part => sha256.sha256(read_part(hot, catalog, upload, part)) == upload.digests[part])
}

// Reads from the upload's segments as if they were one file.
fn read_part(hot: HotFolder, catalog: Catalog, upload: Upload, part: Size) -> List<u8> {
  (offset, size) = (upload.offset_of(part), upload.size_of(part))
  var bytes = List<u8>(), start = 0
  for segment in catalog.segments_of(upload) {
    from = max(offset - start, 0)
    to = min(offset + size - start, segment.size)
    if from < to {
      bytes.append(hot.read_segment_bytes(segment, from, to - from))
    }

    start += segment.size
  }

  bytes
}

spec fn was_fetched_intact(upload: Upload, part: Int) -> Bool {
  any cold.fetch(object, offset, size) returned bytes {
    object == upload.object_name()
      and offset == part * upload.part_size
      and offset + size == min((part + 1) * upload.part_size, upload.records.size)
      and upload.digests.get(part) == sha256.sha256(bytes)
  }
}

pub spec fn was_read_back(upload: Upload) -> Bool {
  every part in 0..upload.digests.size { was_fetched_intact(upload, part) }
}

// Reads the whole object back, and returns the parts that aren't what was bundled.
fn read_back(upload: Upload) -> List<Size> {
  claim if succeeds and result.is_empty() { was_read_back(upload) }

  var bad_parts = List<Size>()
  for part in 0..upload.digests.size {
    if not fetch_matches_digest(upload, part) { bad_parts.push(part) }
  }

  bad_parts
}

fn fetch_matches_digest(upload: Upload, part: Size) -> Bool {
  claim if succeeds and result { was_fetched_intact(upload, part) }

  for _ in 0..read_back_attempts {
    bytes = cold.fetch(
      upload.object_name(),
      upload.offset_of(part),
      upload.size_of(part),
    ) catch :missing {
      return false
    }

    if sha256.sha256(bytes) == upload.digests[part] { return true }
  }

  false
}
