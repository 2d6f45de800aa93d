// Rebuilds a store's catalog and indexes. The catalog is saved once. Before that, a recovery writes
// notes, and may replace the newest segment by a copy of its own bytes, to make them durable.
import bytes { Bytes }
import io
import ./catalog { Catalog }
import ./cold { Cold, Listed }
import ./failure { Failure }
import ./hot { HotFolder, find_catalog }
import ./index { Index }
import ./inventory { Inventory, load_note }
import ./offload
import ./options { PolicyOptions }
import ./policy { default_policy }
import ./rebuild { Remains }
import ./selection { Range, Selection, covers }
import ./status { size_text }
import ./survey { Survey }
import ./upload { Upload }

// Returns the name of the store's folder. `Cold` has to be the cold folder itself.
pub fn choose_store(catalog: Catalog?, named: Text?) -> Text {
  claim if succeeds and catalog is some(known) { result == known.bucket }
  claim if succeeds and named is some(name) { result == name }

  if catalog is some(known) {
    if named is some(name) and name != known.bucket { fail Failure.another_store(known.bucket) }
    return known.bucket
  }

  stores = cold.list_stores() catch :no_bucket { List<Listed>() }
  if named is some(name) {
    if not stores.any(store => store.name == name) { fail Failure.store_not_found(name) }
    return name
  }

  match stores {
    [] => fail Failure.no_stores
    [only] => only.name
    else => fail Failure.several_stores(
      stores.map(store => "{store.name} ({size_text(store.size)})").join(", ")
    )
  }
}

// The records that the catalog has gained, and the losses that haven't been reported before.
pub data Report { recovered: List<Range>, lost: List<Range>, next: Size }

Report is Bytes { is_saved = true }

const empty_report = Report { recovered: [], lost: [], next: 0 }

pub fn Report.text(self) -> Text {
  runs = @recovered.map(run => (run, "recovered")) + @lost.map(run => (run, "lost"))
  var text = ""
  for (run, fate) in runs.sorted_by(each => each.0.first) {
    text.add("{fate} {run.first}-{run.end - 1}\n")
  }

  text + "next record {@next}\n"
}

// `bucket_name` is the store's folder in cold storage, for messages. The recovery isn't finished
// until `announce` has been given the report, so a loss can't go untold.
pub fn recover(
  hot: HotFolder,
  bucket_name: Str,
  settings: PolicyOptions,
  announce: fn(Report) fails io.Error,
) -> Report {
  // It changes nothing in cold storage, and cuts or removes no segment.
  claim never uses Cold except [cold.list, cold.fetch]
  claim never uses files except [
    files.read,
    io.lock,
    io.sync,
    io.make_folders,
    HotFolder.save_note,
    HotFolder.rewrite_segment,
    HotFolder.save_recovered,
    HotFolder.save_index,
    HotFolder.save_spare_index,
    HotFolder.end_recovery,
    cold.list,
    cold.fetch,
  ]

  // Changes are stopped before the first request, and stay so until the catalog is saved. Only a
  // refusal lets them go on sooner, and only if they weren't stopped already.
  claim before cold.list() { HotFolder.begin_recovery returned _ }
  claim before HotFolder.end_recovery(_) {
    HotFolder.save_recovered returned _
      or (last HotFolder.is_recovering returned false and not take_stock returned _)
  }

  // Every refusal comes before the catalog or a segment is touched.
  claim before HotFolder.rewrite_segment(_, _) { take_stock returned _ }
  claim before HotFolder.save_recovered(_, now) {
    last take_stock returned remains and rebuild.keeps_every_record(now, remains) returned true
  }

  // An upload that goes on will have its segments dropped.
  claim before HotFolder.save_recovered(_, now) {
    if now.upload is some(upload) {
      last offload.is_as_good_as_segments(_, _, upload) returned true
    }
  }

  // No number that was given out is taken back.
  claim before HotFolder.save_recovered(_, now) {
    last find_catalog returned found
      and (found?.record_count() else 0) <= now.record_count()
      and last take_stock returned remains
      and remains.shows_at_most(now.record_count())
  }

  hot.with_locks(found => {
    var was = copy found else Catalog(hot.bucket, default_policy)
    was.policy = settings.applied_to(was.policy)

    remains = take_stock(hot, was, bucket_name)
    var catalog = rebuild.rebuild(was, remains)
    if catalog.upload is some(upload) and not can_go_on(hot, upload, was, catalog) {
      catalog.cancel_upload()
    }

    if not rebuild.keeps_every_record(catalog, remains) { panic("the catalog leaves out a record") }
    report = report_on(was, catalog, untold_report(hot))
    hot.save_note("report", bytes.encode(report))
    if remains.segments.last() is some(newest) and may_have_leftovers(newest, was, remains) {
      hot.rewrite_segment(newest.span.first)
    }

    hot.save_recovered(catalog)

    // These come after the catalog, since an old index may be all that shows how far the log went.
    save_indexes(hot, catalog)
    announce(report)
    hot.end_recovery()
    report
  })
}

fn take_stock(hot: HotFolder, was: Catalog, bucket_name: Str) -> Remains {
  claim if succeeds {
    last HotFolder.find_count returned saved
      and (saved is some(known) and result.count == Int(known) or saved is none)
      and last HotFolder.indexed_end returned result.indexed_end
  }

  count = hot.find_count().map(count => Size(count))
  was_unfinished = hot.is_recovering()
  hot.begin_recovery()

  // A refusal doesn't stop a store that has nothing to recover, as far as anything shows.
  var inventory = Inventory(hot, was, bucket_name, count)
  {
    segments = inventory.survey_segments()
    Remains { segments, bundles: inventory.survey_bundles(), count, indexed_end: hot.indexed_end() }
  } catch e {
    match e {
      cold.Error(:no_bucket) => {
        if not was_unfinished { hot.end_recovery() }
        fail Failure.store_not_found(hot.bucket)
      }
      Failure(:copies_differ(number, _, _) | :tangled_segments(number, _, _)) => {
        is_current = count == was.record_count() and number < was.record_count()
        if is_current and not was_unfinished { hot.end_recovery() }
      }
      else => {}
    }

    fail e
  }
}

// Whether an upload that began under the old catalog can be finished under the new one. If it
// can't, its segments are bundled again.
fn can_go_on(hot: HotFolder, upload: Upload, was: Catalog, now: Catalog) -> Bool {
  segments = was.segments_of(upload)
  waiting = now.sealed.filter(each => each.end > now.verified_end())
  is_next_in_line = waiting.first_items(segments.size) == segments
  has_index = hot.load_blocks(upload.bundle()) is not none
  is_next_in_line and has_index and offload.is_as_good_as_segments(hot, now, upload)
}

fn may_have_leftovers(segment: Survey, was: Catalog, remains: Remains) -> Bool {
  segment.span.end > max(was.record_count(), remains.count else 0)
}

// The report of a run that was interrupted, before or after it saved its catalog.
fn untold_report(hot: HotFolder) -> Report {
  saved = hot.load_note("report") else return empty_report
  bytes.try_decode<Report>(saved) else empty_report
}

fn report_on(was: Catalog, now: Catalog, untold: Report) -> Report {
  // No loss goes untold.
  claim every number: Size {
    if covers(now.lost, number) and not covers(was.lost, number) { covers(result.lost, number) }
  }

  next = now.record_count()
  gained = was.lost + [Range { first: was.record_count(), end: next }] + untold.recovered
  told = without(was.lost, untold.lost)
  Report {
    recovered: without(rebuild.within(gained, Range { first: 0, end: next }), now.lost),
    lost: without(now.lost, told),
    next,
  }
}

fn without(ranges: [Range], others: [Range]) -> List<Range> {
  claim every number: Int {
    if covers(ranges, number) and not covers(others, number) { covers(result, number) }
  }

  claim every number: Int {
    if covers(result, number) { covers(ranges, number) }
  }

  excluded = Selection.of(others)
  Selection.of(ranges).ranges.flat_map(range => excluded.gaps_in(range))
}

fn save_indexes(hot: HotFolder, catalog: Catalog) {
  // A spare's index may be under the name that it had before, which another bundle will take.
  for spare in Set.of(catalog.spares.map(each => each.bundle)) {
    if (load_note(hot, spare.object_name())?.blocks else hot.load_blocks(spare)) is some(blocks) {
      hot.save_spare_index(spare, Index.of(spare.records, blocks))
    }
  }

  for bundle in catalog.bundles {
    if load_note(hot, bundle.object_name()) is some(note) {
      hot.save_index(bundle.records, Index.of(bundle.records, note.blocks))
    }
  }
}
