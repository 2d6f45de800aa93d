// Decides which bundles a recovery takes on the catalog's word, and which it has to fetch. A bundle
// that's trusted counts as intact, so its local segments may then be dropped.
import ./catalog { Bundle, Catalog, Extent }
import ./cold { Listed }
import ./hot { HotFolder }
import ./inventory { load_note }

// Whether the listed object can be taken for this bundle of the catalog's, with every record
// intact. `local` has the records of each segment's file that overlaps it.
pub fn can_trust(
  hot: HotFolder,
  catalog: Catalog,
  bundle: Bundle,
  listed: Listed,
  local: [Extent],
) -> Bool {
  is_vouched_for = match catalog.condition_of(bundle) {
    :intact => local.all(file => has_segment(catalog, file))  // A new file has to be compared.
    :unchecked => local.is_empty()                            // No good copy can be dropped for it.
    :doubtful => false
  }

  is_vouched_for
    and listed.size == bundle.records.size
    and load_note(hot, listed.name) is none  // What an interrupted run found comes first.
    and hot.load_blocks(bundle) is not none
}

fn has_segment(catalog: Catalog, file: Extent) -> Bool {
  catalog.segment_with(file.first) is some(known)
    and known.first == file.first
    and known.end >= file.end
}
