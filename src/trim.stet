// Gives disk space back on request. It decides each step by the latest catalog, since other
// commands may be appending and dropping too.
import ./catalog { Catalog, Extent }
import ./failure { Failure }
import ./hot { HotFolder }
import ./offload
import ./selection { Range, Selection }

// The local segments that begin before record `end` may take `size` bytes. Later ones aren't
// counted, or a busy store might never meet it.
data Target { size: Size, end: Size }

fn Target.counted(self, segment: Extent) -> Size {
  if segment.first < @end { segment.size } else { 0 }
}

fn Target.excess(self, catalog: Catalog) -> Int {
  claim result == size_of_segments_before(catalog, @end) - @size

  catalog.sealed.sum(segment => @counted(segment)) + @counted(catalog.open) - @size
}

// The open segment is the last to go, so it only has to if it's too large by itself.
fn Target.rules_out_open(self, catalog: Catalog) -> Bool { @counted(catalog.open) > @size }

spec fn size_of_segments_before(catalog: Catalog, end: Int) -> Int {
  catalog.sealed.sum(each => if each.first < end { each.size } else { 0 })
    + if catalog.open.first < end { catalog.open.size } else { 0 }
}

// This segment and all the later ones take more than `size`.
spec fn has_to_go(segment: Extent, catalog: Catalog, size: Int) -> Bool {
  any at, each in catalog.sealed {
    each == segment and catalog.sealed[at..].sum(later => later.size) + catalog.open.size > size
  }
}

// Removes the oldest segments until the rest take at most `size`. Each one that it removes is added
// to `dropped`, even if it then fails.
pub fn trim(hot: HotFolder, size: Size, edit dropped: List<Range>) {
  // What's left fits, apart from segments that were begun meanwhile.
  claim if succeeds {
    any HotFolder.load returned began {
      any HotFolder.load returned now { size_of_segments_before(now, began.record_count()) <= size }
    }
  }

  claim before HotFolder.remove_segment(_, segment) {
    last HotFolder.load returned now and has_to_go(segment, now, size)
  }

  // The settings and the next record's number stay as they are.
  claim before HotFolder.save(_, now) {
    last HotFolder.load returned was and now.policy == was.policy and now.open.end == was.open.end
  }

  var catalog = hot.load()
  target = Target { size, end: catalog.record_count() }
  while target.excess(catalog) > 0 {
    invariant any HotFolder.load returned now { identical(now, catalog) }

    // Dropping comes first, since it needs neither cold storage nor free space. Sealing comes
    // next, so that the open segment can share a bundle.
    if catalog.droppable() is not none {
      hot.change((edit latest) => drop_excess(hot, edit latest, target, edit dropped))
    } else if target.rules_out_open(catalog) {
      hot.change((edit latest) => if target.rules_out_open(latest) { hot.seal_open(edit latest) })
    } else {
      upload_oldest(hot, catalog)
    }

    catalog = hot.load()
  }

  // The catalog doesn't count what a crashed append left, but the disk does.
  if target.excess(catalog) + hot.leftover_size(catalog.open) > 0 {
    hot.change((edit latest) => hot.cut_leftovers(latest))
  }
}

fn drop_excess(hot: HotFolder, edit catalog: Catalog, target: Target, edit dropped: List<Range>) {
  claim before HotFolder.remove_segment(_, segment) { has_to_go(segment, old catalog, target.size) }
  claim catalog.open == old catalog.open and catalog.policy == old catalog.policy
  claim HotFolder.load never called and HotFolder.save never called

  var excess = target.excess(catalog)
  while excess > 0 and catalog.drop_oldest() is some(segment) {
    invariant catalog.open == (old catalog).open
      and catalog.sealed.size <= (old catalog).sealed.size
    invariant catalog.sealed
      == (old catalog).sealed[(old catalog).sealed.size - catalog.sealed.size..]
    invariant excess
      == catalog.sealed.sum(each => target.counted(each))
        + target.counted(catalog.open)
        - target.size

    hot.remove_segment(segment) catch e {
      if not hot.has_file(segment) { dropped.push(segment.range()) }  // Only its sync failed.
      fail e
    }

    dropped.push(segment.range())
    excess -= target.counted(segment)
  }
}

// Damage in a later segment of the bundle doesn't hold the oldest one back.
fn upload_oldest(hot: HotFolder, catalog: Catalog) {
  oldest = catalog.first_local()
  offload.step_toward_copy(hot, oldest, limit: catalog.record_count()) catch e {
    match e {
      Failure(:damaged_segment(first) | :overgrown_segment(first)) if first > oldest =>
        offload.step_toward_copy(hot, oldest, limit: first)

      // An earlier run's upload has been canceled, so the next step bundles again.
      Failure(:changed_since_bundled(_)) if catalog.upload is not none => {}
      else => fail e
    }
  }
}

// A line for each longest run.
pub fn report(dropped: [Range]) -> Text {
  Selection.of(dropped).ranges.map(run => "dropped {run.first}-{run.end - 1}\n").join("")
}
