// Compares the whole program with a plain list of lines, while cold storage misbehaves.
import random
import server/scenarios { CommandResult, power_loss }
import ./harness { files_in, hotcold, local_segments, local_size, output_of, with_store }

type Small = Int where 0 <= it <= 20

type Action =
  | append(count: Small, padding: Small)
  | seal
  | offload(all: Bool)
  | interrupted_offload
  | trim(size: u8)
  | resize(segment: Small, bundle: Small, part: Small, block: Small)
  | reprice(request: Small, byte: Small)
  | cut_power
  | read(ranges: List<(u8, Small)>)

type Actions = List<Action> where it.size <= 12

const budget = 150

// The lines, and enough about where they are to work out what a read should cost.
type Model {
  records: List<Text> = [],
  segment_starts: Set<Int> = Set(),
  open_size: Int = 0,
  bundles: Map<Int, Int> = Map(),  // for each one's first record, the size of its blocks
  segment_size: Int = 50,
  block_size: Int = 20,
  request_price: Int = 30,
  byte_price: Int = 1,
}

fn stored_size(record: Str) -> Int { record.size + 5 }

fn Model.append(edit self, faults: Str, count: Size, padding: Size) {
  records = List.filled_by(count, at => "{@records.size + at}{"x".repeat(at * padding % 21)}")
  _ = output_of("{faults} append", records.map(record => "{record}\n").join(""))
  for record in records {
    if @open_size + stored_size(record) > min(@segment_size, budget) { @open_size = 0 }
    if @open_size == 0 { @segment_starts.add(@records.size) }
    @open_size += stored_size(record)
    @records.push(record)
  }
}

fn Model.first_local(self) -> Int { local_segments().first() else @records.size }

fn Model.size_from(self, first: Int) -> Int { @records[first..].sum(record => stored_size(record)) }

fn Model.trim(edit self, faults: Str, size: Int) {
  first = @first_local()
  var kept = first
  while @size_from(kept) > size or not (@segment_starts.has(kept) or kept == @records.size) {
    kept += 1
  }

  expect output_of("{faults} trim {size}")
    == if kept == first { "" } else { "dropped {first}-{kept - 1}\n" }
  expect @first_local() == kept and local_size() == @size_from(kept)
  if kept == @records.size { @open_size = 0 }
}

// Where bundles begin is taken from the names of their indexes, and nothing from what those hold.
fn Model.note_new_bundles(edit self) {
  for first in files_in("hot/index").filter_map(path => path.trim_prefix("hot/index/").to_int()) {
    if not @bundles.has(first) { @bundles[first] = @block_size }
  }
}

data ModelBlock { starts_bundle: Bool, size: Int = 0, is_needed: Bool = false }

fn Model.dropped_blocks(self, asked: Set<Int>) -> List<ModelBlock> {
  var blocks = List<ModelBlock>(), block_size = 0
  for number, record in @records[..@first_local()] {
    block_size = @bundles.get(number) else block_size
    if @segment_starts.has(number) or blocks[blocks.size - 1].size >= block_size {
      blocks.push(ModelBlock { starts_bundle: @bundles.has(number) })
    }

    edit block = blocks[blocks.size - 1]
    block.size += stored_size(record)
    if asked.has(number) { block.is_needed = true }
  }

  blocks
}

// What a read of these records should be charged, if no request fails.
fn Model.bill(self, asked: Set<Int>) -> Text {
  var requests = 0, bytes = 0
  var gap: Int? = none  // since the last needed block of this bundle
  for block in @dropped_blocks(asked) {
    if block.starts_bundle { gap = none }
    if not block.is_needed {
      gap = gap.map(size => size + block.size)
      continue
    }

    if gap is some(size) and size * @byte_price < @request_price {
      bytes += size
    } else {
      requests += 1
    }

    bytes += block.size
    gap = 0
  }

  if requests == 0 { return "" }
  cost = requests * @request_price + bytes * @byte_price
  counted = requests.with_noun("request", "requests")
  "cold storage: {counted} (0 failed), {bytes} bytes, cost {cost}\n"
}

fn Model.expect_read(self, faults: Str, ranges: [(Int, Int)]) {
  var expected = "", asked = Set<Int>()
  for number, record in @records {
    if ranges.is_empty() or ranges.any(((first, last)) => first <= number <= last) {
      expected.add("{number}\t{record}\n")
      asked.add(number)
    }
  }

  read = "read -n {ranges.map(((first, last)) => "{first}-{last}").join(" ")}"
  expect output_of("{faults} {read}") == expected
  expect hotcold(read) == CommandResult { stdout: expected, stderr: @bill(asked) }
}

fn Model.act(edit self, faults: Str, action: Action) {
  match action {
    :append(count, padding) => @append(faults, count, padding)
    :seal => {
      _ = output_of("seal")
      @open_size = 0
    }
    :offload(all) => _ = output_of("{faults} offload {if all { "--all" } else { "" }}")
    :interrupted_offload => _ = hotcold("{faults} --fail-percent 85 offload --all")
    :trim(size) => @trim(faults, Int(size) % budget)
    :resize(segment, bundle, part, block) => {
      (@segment_size, @block_size) = (10 * segment + 1, 3 * block + 1)
      _ = output_of("set --segment-size {@segment_size} --bundle-size {10 * bundle + 1}")
      _ = output_of("set --part-size {5 * part + 15} --block-size {@block_size}")
    }
    :reprice(request, byte) => {
      (@request_price, @byte_price) = (6 * request, byte % 4)
      _ = output_of("set --request-price {@request_price} --byte-price {@byte_price}")
    }
    :cut_power => power_loss()
    :read(picks) => @expect_read(faults, picks.map(((start, length)) => {
      first = Int(start) % @records.size
      (first, min(first + length / 4, @records.size - 1))
    }))
  }

  @note_new_bundles()
}

test "the store's records and bills agree with a plain list" (actions: Actions, seed: u16)
    with scenarios {
  sizes = "--segment-size 50 --bundle-size 90 --part-size 40 --block-size 20"
  with_store("--budget {budget} {sizes} --request-price 30", () => {
    var model = Model {}, rng = random.new(seed)
    model.act("", :append(20, 5))  // From the start, there are records in both places.
    for step, action in actions {
      faults = "--fail-percent 10 --corrupt-percent 10 --seed {Int(seed) * 100 + step}"
      model.act(faults, action)
      model.expect_read(faults, [])

      // Scattered records leave gaps of many sizes, to be joined or not.
      scattered = List.filled_by(model.records.size / 4, _ => Int(rng.below(model.records.size)))
      model.expect_read(faults, scattered.map(number => (number, number)))
      expect local_size() <= budget
    }
  })
}
