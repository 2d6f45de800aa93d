// Compares a segment's committed bytes with what the catalog knows of its damage.
import ./catalog { Catalog, Extent }
import ./salvage
import ./selection { Range, Selection }

fn intact_in(segment: Extent, stored: [u8]) -> List<Range> {
  head = salvage.first_run(segment, stored)
  ([head] + salvage.later_runs(segment, stored, head)).map(run => run.range())
}

fn accounts_for_rest(catalog: Catalog, segment: Extent, intact: [Range]) -> Bool {
  spare = catalog.spares.map(stretch => stretch.range())
  Selection.of(intact + spare + catalog.lost).has_all([segment.range()])
}

// Whether a recovery has told of each damaged record, or found a spare copy of it.
pub fn is_damage_known(catalog: Catalog, segment: Extent, stored: [u8]) -> Bool {
  accounts_for_rest(catalog, segment, intact_in(segment, stored))
}

// Whether whatever follows these bytes comes after all of the segment's records. A recovery cuts
// nothing, so it may have left a crash's leftovers after damage that it has told of.
pub fn is_self_contained(catalog: Catalog, segment: Extent, stored: [u8]) -> Bool {
  intact = intact_in(segment, stored)
  intact.last()?.end == segment.end and accounts_for_rest(catalog, segment, intact)
}
