// Looks through a store's segments and bundles, and checks that those which overlap agree. It holds
// two files at a time. What it learns of a bundle goes in a note, so that a later run needn't fetch
// it.
import bytes { Bytes }
import codec
import sha256
import ./catalog { Bundle, Catalog, Extent, parse_object_name }
import ./cold { Listed }
import ./download
import ./failure { Failure }
import ./horizon { Horizon }
import ./hot { HotFolder }
import ./index { Block, Index, decode_blocks }
import ./rebuild { FoundBundle }
import ./runs { run_at }
import ./selection { Selection }
import ./survey { Contents, Survey }
import ./trust { can_trust }

pub data Note {
  bucket: Text,
  survey: Survey,
  blocks: List<Block>,      // of the survey's span
  agrees_with: List<Text>,  // the bundles' names and the segments' digests
}

pub Note is Bytes { is_saved = true }

pub fn load_note(hot: HotFolder, object: Str) -> Note? {
  note = try bytes.try_decode<Note>(try hot.load_note(object))
  if note.bucket == hot.bucket { note } else { none }
}

data Segment { survey: Survey, digest: Text }

pub type Inventory {
  hot: read HotFolder,
  was: read Catalog,
  bucket_name: Str,         // the store's folder in cold storage, for messages
  count: Size?,             // from the count's file
  firsts: List<Size> = [],  // of the segments' files
  segments: List<Segment> = [],
}

pub fn Inventory.new(hot: HotFolder, was: Catalog, bucket_name: Str, count: Size?) -> Inventory {
  Inventory { hot, was, bucket_name, count }
}

// The count has all that was acknowledged, unless it's older than the file.
fn Inventory.horizon_of(self, first: Size, end: Size?) -> Horizon {
  given_out = max(@was.record_count(), @count else 0)
  limit = if @count is some(count) and count > first { given_out } else { none }
  :estimate(end else given_out, limit)
}

fn Inventory.read_segment(self, first: Size) -> Contents {
  horizon = match @firsts.get(@firsts.partition_point(each => each <= first)) {
    some(next) => Horizon.estimate(end: next, limit: next)
    none => @horizon_of(first, none)
  }

  Contents(first, @hot.read_whole_segment(first), horizon)
}

// Returns the part of each segment that's needed, so that no two have the same record.
pub fn Inventory.survey_segments(edit self) -> List<Survey> {
  var parts = List<Survey>(), furthest: Size = 0
  @firsts = @hot.list_segments()
  for first in @firsts {
    contents = @read_segment(first)
    digest = codec.hex(sha256.sha256(contents.stored))
    @segments.push(Segment { survey: contents.survey, digest })

    var part = copy contents.survey
    if parts.get(furthest) is some(earlier) and earlier.span.end > first {
      (parts[furthest], part) = @share_out(@read_segment(earlier.span.first), contents)
    }

    if not part.intact.is_empty() { furthest = parts.size }
    parts.push(part)
  }

  parts
}

// Either the later segment adds nothing, or the earlier one stops where that begins.
fn Inventory.share_out(self, earlier: Contents, later: Contents) -> (Survey, Survey) {
  first = later.survey.span.first
  (one, other) = (@hot.name_of_segment(earlier.survey.span.first), @hot.name_of_segment(first))
  check_agreement(earlier, one, later, other)

  if earlier.survey.holds_all_of(later.survey) {
    return (earlier.survey, later.survey_before(first))
  }

  start = earlier.survey_before(first)
  if not Selection.of(start.intact + later.survey.intact).has_all(earlier.survey.intact) {
    fail Failure.tangled_segments(first, one, other)
  }

  (start, later.survey)
}

fn check_agreement(one: Contents, one_name: Str, other: Contents, other_name: Str) {
  if one.first_difference(other) is some(number) {
    fail Failure.copies_differ(number, one_name, other_name)
  }
}

data Object { listed: Listed, first: Size, fingerprint: u64, horizon: Horizon }

data Seen { object: Object, found: FoundBundle }

// Call this after `survey_segments`.
pub fn Inventory.survey_bundles(self) -> List<FoundBundle> {
  // An object is in the catalog twice if it was a spare, and its upload was then finished.
  by_name = @was.cold_bundles().keys().group_by(bundle => bundle.object_name())
  var seen = List<Seen>(), rivals = List<Size>()
  for listed in cold.list() {
    (first, fingerprint) = parse_object_name(listed.name) else continue
    known = by_name.get(listed.name) else []
    horizon = @horizon_of(first, known.last()?.records.end)
    object = Object { listed, first, fingerprint, horizon }

    // The listing is in order, so these are all the earlier bundles that overlap this one. Bundles
    // that overlap have to be compared, so all of them are fetched, even those that could be
    // trusted.
    rivals.retain(at => seen[at].found.survey.span.end > first)
    for at in rivals {
      if seen[at].found.basis is :trusted(_) { seen[at].found = @examine(seen[at].object, []) }
    }

    trusted = if rivals.is_empty() { @on_trust(listed, known) } else { none }
    found = trusted else @examine(object, rivals.map(at => seen[at].object))
    seen.push(Seen { object, found })
    rivals.push(seen.size - 1)
  }

  seen.map(each => each.found)
}

// Returns the object as the catalog has it, unless it has to be fetched.
fn Inventory.on_trust(self, listed: Listed, known: [Bundle]) -> FoundBundle? {
  bundle = try known.last_where(each => {
    local = @overlapping(each.records).map(segment => segment.survey.span)
    can_trust(@hot, @was, each, listed, local)
  })

  FoundBundle {
    fingerprint: bundle.fingerprint,
    survey: Survey.of_intact(bundle.records),
    basis: :trusted(@was.condition_of(bundle)),
  }
}

fn Inventory.overlapping(self, records: Extent) -> List<Segment> {
  @segments.filter(each => {
    max(each.survey.span.first, records.first) < min(each.survey.span.end, records.end)
  })
}

// Reads the bundle back, and compares it with the segments and the rivals, unless a note says so.
fn Inventory.examine(self, object: Object, rivals: [Object]) -> FoundBundle {
  (name, fingerprint) = (object.listed.name, object.fingerprint)
  if load_note(@hot, name) is some(note)
      and note.survey.size == object.listed.size
      and Set.of(note.agrees_with).has_all(Set.of(@witnesses(note.survey, rivals))) {
    return FoundBundle { fingerprint, survey: note.survey, basis: :fetched }
  }

  contents = fetch(object)
  survey = contents.survey
  for segment in @overlapping(survey.span) {
    first = segment.survey.span.first
    check_agreement(contents, @name_of(object), @read_segment(first), @hot.name_of_segment(first))
  }

  for rival in rivals {
    check_agreement(fetch(rival), @name_of(rival), contents, @name_of(object))
  }

  blocks = @blocks_of(Bundle { records: survey.span, fingerprint }, contents.stored)
  note = Note { bucket: @hot.bucket, survey, blocks, agrees_with: @witnesses(survey, rivals) }
  @hot.save_note(name, bytes.encode(note))
  FoundBundle { fingerprint, survey, basis: :fetched }
}

fn fetch(object: Object) -> Contents {
  Contents(object.first, download.fetch_whole(object.listed, object.first), object.horizon)
}

fn Inventory.name_of(self, object: Object) -> Text { "{@bucket_name}/{object.listed.name}" }

// All that the bundle has to agree with.
fn Inventory.witnesses(self, bundle: Survey, rivals: [Object]) -> List<Text> {
  @overlapping(bundle.span).map(each => copy each.digest)
    + rivals.map(each => copy each.listed.name)
}

// An index that survives may have smaller blocks, since the block size was lost with the catalog.
fn Inventory.blocks_of(self, bundle: Bundle, stored: [u8]) -> List<Block> {
  if bundle.records.is_empty() { return [] }
  var index = Index(bundle.records.first)
  _ = index.add_segment(bundle.records, stored, @was.policy.block_size)
  blocks = decode_blocks(index.encode(), bundle.records) else panic("it was made for this bundle")
  if @hot.load_blocks(bundle) is some(survivor)
      and survivor.size > blocks.size
      and survivor.all(block => begins_at_its_record(block, stored)) {
    return survivor
  }

  blocks
}

fn begins_at_its_record(block: Block, stored: [u8]) -> Bool {
  first = block.records.first
  run_at(stored, block.offset, first, first + 1, stored.size).count() == 1
}
