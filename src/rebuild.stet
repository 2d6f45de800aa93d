// Works out a catalog from what's left of a store. It's only given files that agree with each
// other.
import ./catalog { Bundle, Catalog, Condition, Extent, Layout, Stretch }
import ./runs { most_records_in }
import ./selection { Range, Selection }
import ./survey { Survey }

// Whether a bundle's survey comes from its bytes, or from what the catalog says of it.
pub type Basis = fetched | trusted(Condition)

pub data FoundBundle { fingerprint: u64, survey: Survey, basis: Basis }

pub data Remains {
  segments: List<Survey> = [],      // in order, and no two have the same record
  bundles: List<FoundBundle> = [],  // read back, now or when the catalog was given them
  count: Size? = none,              // from the count's file
  indexed_end: Size = 0,            // how far the indexes that survive go
}

fn Remains.files(self) -> List<Survey> { @segments + @bundles.map(bundle => bundle.survey) }

pub spec fn Remains.shows_at_most(self, end: Int) -> Bool {
  (@count else 0) <= end
    and @indexed_end <= end
    and (every segment in @segments { segment.span.end <= end })
    and every bundle in @bundles { bundle.survey.span.end <= end }
}

// The number that the next record gets.
pub fn next_number(was: Catalog, remains: Remains) -> Size {
  claim result >= was.record_count() and remains.shows_at_most(result)

  var certain = max(remains.count else 0, remains.indexed_end)
  for segment in remains.segments { certain = max(certain, segment.span.end) }
  for bundle in remains.bundles { certain = max(certain, bundle.survey.span.end) }

  var next = max(certain, was.record_count())
  for segment in remains.segments {
    if not ends_with_leftovers(segment, remains.count)
        and not has_bytes(was.local_segments(), segment) {
      next = max(next, end_shown(segment, certain))
    }
  }

  known = was.cold_bundles().map(bundle => bundle.records)
  for bundle in remains.bundles {
    // No bundle was ever empty.
    next = max(next, bundle.survey.span.first + 1)
    if bundle.survey.tail_size() > 0 and not has_bytes(known, bundle.survey) {
      next = max(next, end_shown(bundle.survey, certain))
    }
  }

  next
}

// The count has all that was acknowledged, unless it's older than the segment.
fn ends_with_leftovers(segment: Survey, count: Size?) -> Bool {
  segment.tail is (:cut_off | :blank) or (count is some(known) and known >= segment.span.first)
}

// Whether the catalog has already counted the records in all of the file's bytes.
fn has_bytes(known: [Extent], file: Survey) -> Bool {
  known.any(extent => extent.first == file.span.first and extent.size >= file.size)
}

// A count that goes by size is far too high, so it's only used if nothing is known of what follows.
fn end_shown(file: Survey, certain: Size) -> Size {
  is_guess = file.tail is :blank | :garbled
  if is_guess and certain > file.span.end { certain } else { file.span.end + file.tail_count() }
}

// The file with its damaged tail, as far as that has room for records that come before `limit`.
fn extent_of(file: Survey, limit: Size) -> Extent {
  count = min(file.tail_count(), most_records_in(file.tail_size()))
  end = min(file.span.end + count, limit)
  if end > file.span.end { Extent { ..file.span, end, size: file.size } } else { file.span }
}

fn is_verified(segment: Survey, bundles: [FoundBundle]) -> Bool {
  bundles.any(bundle => {
    copied = bundle.survey
    copied.span.first <= segment.span.first < copied.span.end + copied.tail_count()
      and copied.holds_all_of(segment)
  })
}

data Candidate { bundle: Bundle, intact: List<Range> }

fn Candidate.is_intact(self) -> Bool { Selection.of(@intact).has_all([@bundle.records.range()]) }

// The result still has any upload that was under way. The caller decides whether that goes on.
pub fn rebuild(was: Catalog, remains: Remains) -> Catalog {
  claim result.record_count() >= was.record_count() and remains.shows_at_most(result.record_count())
  claim result.bucket == was.bucket and result.policy == was.policy

  count = next_number(was, remains)
  open = open_segment(was, remains, count)
  var sealed = List<Extent>(), unverified = open.first
  for at, segment in remains.segments {
    following = remains.segments[at + 1..].first_where(each => each.span.first >= segment.span.end)
    extent = extent_of(segment, following?.span.first else count)
    if extent.is_empty() or extent.first >= open.first { continue }
    sealed.push(extent)
    if not is_verified(segment, remains.bundles) { unverified = min(unverified, extent.first) }
  }

  candidates = candidates_of(remains.bundles, unverified, count)
  chosen = choose_verified(candidates, sealed, unverified)
  intact = Selection.of(remains.files().flat_map(file => file.intact))
  last_unchecked = remains.bundles.last_where(each => each.basis is :trusted(:unchecked))
  was.rebuilt(Layout {
    bundles: chosen.map(each => each.bundle),
    spares: spares_for(chosen, candidates),
    sealed,
    open,
    lost: intact.gaps_in(Range { first: 0, end: count }),
    damaged: candidates.filter(each => not each.is_intact()).map(each => each.bundle),
    unchecked_end: last_unchecked?.survey.span.end else 0,
  })
}

// The last segment, if it ends the log with an intact record and nothing shows that it was sealed.
fn open_segment(was: Catalog, remains: Remains, count: Size) -> Extent {
  claim result.end == count

  if remains.segments.last() is some(last)
      and last.span.end == count
      and last.span.first >= was.open.first
      and remains.bundles.all(each => each.survey.span.end <= last.span.first) {
    return last.span
  }

  Extent { first: count, end: count, size: 0 }
}

fn candidates_of(bundles: [FoundBundle], unverified: Size, count: Size) -> List<Candidate> {
  var candidates = List<Candidate>()
  for at, found in bundles {
    file = found.survey
    following = bundles[at + 1..].first_where(each => each.survey.span.first >= file.span.end)
    var limit = following?.survey.span.first else count
    if unverified >= file.span.end { limit = min(limit, unverified) }
    bundle = Bundle { records: extent_of(file, limit), fingerprint: found.fingerprint }
    if not bundle.records.is_empty() { candidates.push(Candidate { bundle, intact: file.intact }) }
  }

  candidates
}

// Chooses bundles that don't overlap, from the last back. Every segment before their end will count
// as verified, so they stop short of the first that isn't, and not in the middle of one.
fn choose_verified(candidates: [Candidate], sealed: [Extent], unverified: Size) -> List<Candidate> {
  by_merit = candidates.sorted_by(each => {
    (-each.bundle.records.end, -each.intact.sum(run => run.end - run.first))
  })

  var chosen = List<Candidate>(), limit = unverified
  for candidate in by_merit {
    Extent { first, end, .. } = candidate.bundle.records
    if end > limit { continue }
    if chosen.is_empty() and sealed.any(segment => segment.first < end < segment.end) { continue }
    chosen.push(candidate)
    limit = first
  }

  chosen.reversed()
}

// Where to read each record that's intact in a bundle, but in none of the chosen ones.
fn spares_for(chosen: [Candidate], candidates: [Candidate]) -> List<Stretch> {
  covered = Selection.of(chosen.flat_map(each => each.intact))
  var offers = List<Stretch>()
  for candidate in candidates {
    for gap in candidate.intact.flat_map(run => covered.gaps_in(run)) {
      offers.push(Stretch { first: gap.first, end: gap.end, bundle: candidate.bundle })
    }
  }

  var spares = List<Stretch>()
  for offer in offers.sorted_by(each => (each.first, -each.end)) {
    first = max(offer.first, spares.last()?.end else 0)
    if first < offer.end { spares.push(Stretch { ..offer, first }) }
  }

  spares
}

// Whether each intact record is in a place that the catalog will neither drop nor overlook. It
// shares nothing with `rebuild`, whose answer it checks.
pub fn keeps_every_record(catalog: Catalog, remains: Remains) -> Bool {
  var safe = List<Range>(), files = Map<(Size, u64), List<Range>>()
  for found in remains.bundles {
    files[(found.survey.span.first, found.fingerprint)] = found.survey.intact
  }

  for bundle in catalog.bundles {
    intact = files.get((bundle.records.first, bundle.fingerprint)) else return false
    safe += within(intact, bundle.records.range())
  }

  // A read prefers a spare, so that has to be intact throughout.
  for spare in catalog.spares {
    intact = files.get((spare.bundle.records.first, spare.bundle.fingerprint)) else return false
    if not intact.any(run => run.first <= spare.first and spare.end <= run.end) { return false }
    safe.push(spare.range())
  }

  for segment in catalog.local_segments().filter(each => each.end > catalog.verified_end()) {
    file = remains.segments.first_where(each => each.span.first == segment.first) else continue
    if file.span.size <= segment.size { safe += within(file.intact, segment.range()) }
  }

  Selection.of(safe).has_all(remains.files().flat_map(file => file.intact))
}

pub fn within(runs: [Range], range: Range) -> List<Range> {
  runs.map(run => Range { first: max(run.first, range.first), end: min(run.end, range.end) })
}
