// Reads records from wherever they are. It takes no lock, since committed bytes never change, so a
// slow read holds nobody up.
import ./catalog { Bundle, Catalog, Extent, Stretch }
import ./cold { Cold }
import ./delivery { Delivery, Output, is_rising, output_numbers, skips_none }
import ./failure { Failure }
import ./fetch_plan { Fetch }
import ./frames { holds_record }
import ./hot { HotFolder }
import ./index { Block, lie_end_to_end }
import ./policy { Prices }
import ./selection { Range, Selection, covers }

spec fn was_tried_locally(end: Size) -> Bool {
  (any HotFolder.read_segment(_, segment) returned _ { segment.end == end })
    or any HotFolder.read_segment(_, segment) failed _ { segment.end == end }
}

spec fn was_fetched(number: Size, record: [u8]) -> Bool {
  any cold.fetch(_, _, _) returned bytes { holds_record(bytes, number, record) }
}

pub fn read_records(hot: HotFolder, ranges: [Range]) {
  // No record comes twice, out of order or unasked, even if the read fails.
  claim is_rising(output_numbers())
  claim every number in output_numbers() { covers(ranges, number) }

  // None is left out, and a read that fails hasn't skipped any on the way.
  claim every number: Size {
    if covers(ranges, number) and succeeds { output_numbers().has(number) }
  }

  claim skips_none(output_numbers(), Selection.of(ranges).ranges)

  // A record's bytes were read or fetched, along with the checksum that they have under its number.
  claim before Output.record(number, record) {
    (any HotFolder.read_segment(_, _) returned stored { holds_record(stored, number, record) })
      or was_fetched(number, record)
  }

  // It goes to cold storage at the store's prices, and only for records that have been dropped, or
  // whose local segment it has tried.
  claim before read_cold(_, progress, source, end, prices) {
    last HotFolder.load returned catalog
      and progress.due is some(due)
      and catalog.cold_copy(due) == source
      and prices == catalog.policy.prices
      and (end == catalog.first_local() or end == catalog.next_local(due) or was_tried_locally(end))
  }

  // The records that it counts as needed there are those that were asked for and not yet output.
  claim before fetch_blocks(progress, _, _, _, _) {
    progress.delivered == output_numbers()
      and every number: Int { progress.selection.has(number) == covers(ranges, number) }
  }

  claim never uses Cold except [fetch_blocks]
  claim never uses fetch_blocks except [read_cold]

  var delivery = Delivery(Selection.of(ranges)), catalog = hot.load()
  while delivery.due is some(due) {
    invariant delivery.delivered == output_numbers()
    invariant every number: Int { delivery.selection.has(number) == covers(ranges, number) }
    invariant delivery.selection == Selection.of(ranges)
    invariant last HotFolder.load returned latest and identical(latest, catalog)

    Output.flush()  // There's no use in paying for more records if the last ones went nowhere.
    if catalog.segment_with(due) is some(segment) {
      read_local(hot, edit delivery, edit catalog, segment)
    } else {
      if due >= catalog.record_count() { fail Failure.no_such_record(due) }
      source = catalog.cold_copy(due) else fail Failure.lost_record(due)
      read_cold(hot, edit delivery, source, catalog.next_local(due), catalog.policy.prices)
    }
  }
}

// Falls back on the segment's cold copy, if it has one.
fn read_local(hot: HotFolder, edit delivery: Delivery, edit catalog: Catalog, segment: Extent) {
  claim delivery.selection == old delivery.selection
  claim delivery.delivered == old delivery.delivered + output_numbers()

  read_file(hot, edit delivery, catalog, segment)
  if delivery.due is some(due) and due < segment.end {
    // The segment is damaged, or it has been uploaded and dropped since the catalog was loaded.
    catalog = hot.load()
    source = catalog.cold_copy(due) else fail Failure.damaged_record(due)
    end = max(segment.end, catalog.first_local())
    read_cold(
      hot,
      edit delivery,
      source,
      end,
      catalog.policy.prices,
    ) catch Failure(:damaged_record(number)) {
      // The two copies may be damaged in different records.
      read_file(hot, edit delivery, catalog, segment)
      if delivery.due == number { fail Failure.damaged_record(number) }
    }
  }
}

// A file that can't be read is no failure, so long as there's a cold copy.
fn read_file(hot: HotFolder, edit delivery: Delivery, catalog: Catalog, segment: Extent) {
  delivery.deliver_from(segment, hot.read_segment(segment)) catch e {
    if segment.end > catalog.verified_end() { fail e }
  }
}

spec fn is_needed(block: Block, delivery: Delivery, end: Size) -> Bool {
  any number in block.records.first..min(block.records.end, end) {
    delivery.selection.has(number) and not delivery.delivered.has(number)
  }
}

// Delivers the stretch's selected records before `end`.
fn read_cold(hot: HotFolder, edit delivery: Delivery, source: Stretch, end: Size, prices: Prices) {
  claim delivery.selection == old delivery.selection
  claim delivery.delivered == old delivery.delivered + output_numbers()

  // It plans once, for all of the bundle's blocks that are still needed, and for no others.
  claim fetch_blocks.calls.size <= 1
  claim before fetch_blocks(progress, fetched, needed, _, planned_prices) {
    fetched == source.bundle
      and planned_prices == prices
      and progress.selection == old delivery.selection
      and progress.delivered == old delivery.delivered + output_numbers()
      and last blocks_of(_, source.bundle) returned blocks
      and needed == blocks.filter(block => is_needed(block, progress, min(end, source.end)))
  }

  stop = min(end, source.end)
  blocks = blocks_of(hot, source.bundle)
  needed =
    blocks.filter(block => delivery.owes_any(block.records.first, min(block.records.end, stop)))
  fetch_blocks(edit delivery, source.bundle, needed, stop, prices)
}

// A block that arrives damaged is fetched again by itself, so its neighbors are paid for only once.
fn fetch_blocks(
  edit delivery: Delivery,
  bundle: Bundle,
  needed: [Block],
  end: Size,
  prices: Prices,
) {
  claim delivery.selection == old delivery.selection
  claim delivery.delivered == old delivery.delivered + output_numbers()
  claim before Output.record(number, record) { was_fetched(number, record) }

  // The fetches are the plan's, each once and in its order.
  claim before fetch_planned(fetched, fetch) {
    fetched == bundle
      and last fetch_plan.plan(needed, prices) returned planned
      and planned.get(fetch_planned.calls.size) == fetch
  }

  // Any other is for one of those blocks, whose records didn't all arrive.
  claim before fetch_again(progress, fetched, block, _) {
    fetched == bundle and needed.has(block) and progress.is_due_before(block.records.end)
  }

  claim never uses Cold except [fetch_planned, fetch_again]

  for fetch in fetch_plan.plan(needed, prices) {
    invariant delivery.delivered == old delivery.delivered + output_numbers()

    bytes = fetch_planned(bundle, fetch)
    for block in needed[fetch.from..fetch.to] {
      if bytes.slice(block.offset - fetch.offset, bytes.size) is some(rest) {
        delivery.deliver_from(block.records, rest)
      }

      block_end = min(block.records.end, end)
      if delivery.is_due_before(block_end) { fetch_again(edit delivery, bundle, block, block_end) }
    }
  }
}

fn fetch_planned(bundle: Bundle, fetch: Fetch) -> List<u8> {
  claim before cold.fetch(object, offset, size) {
    object == bundle.object_name()
      and (offset, size) == (fetch.offset, fetch.size)
      and not cold.fetch called
  }

  claim never uses Cold except [cold.fetch]

  cold.fetch(bundle.object_name(), fetch.offset, fetch.size)
}

// Delivers the block's selected records before `end`, or fails at one that never arrives sound.
fn fetch_again(edit delivery: Delivery, bundle: Bundle, block: Block, end: Size) {
  claim delivery.selection == old delivery.selection
  claim delivery.delivered == old delivery.delivered + output_numbers()
  claim before Output.record(number, record) { was_fetched(number, record) }
  claim before cold.fetch(object, offset, size) {
    object == bundle.object_name() and (offset, size) == (block.offset, block.records.size)
  }

  claim never uses Cold except [cold.fetch]

  var retries = cold.patience()
  while delivery.due is some(due) and due < end {
    bytes = cold.fetch(bundle.object_name(), block.offset, block.records.size)
    delivery.deliver_from(block.records, bytes)
    if delivery.due != due {
      retries.reset()
    } else if not retries.wait() {
      fail Failure.damaged_record(due)
    }
  }
}

// A bundle can be read without its index, as one large block.
fn blocks_of(hot: HotFolder, bundle: Bundle) -> List<Block> {
  claim if succeeds {
    lie_end_to_end(result, bundle.records.first, bundle.records.end, bundle.records.size)
  }

  if hot.load_blocks(bundle) is some(blocks) { return blocks }
  Log.line(
    "hotcold: the index from record {bundle.records.first} is damaged, so its whole bundle is fetched; `recover` rebuilds it"
  )
  [Block { records: bundle.records, offset: 0 }]
}
