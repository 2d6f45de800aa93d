// hotcold HOT COLD COMMAND
//
// It exits with 1 if the command fails, with 2 if the command line is wrong, and with 3 if
// `recover` reports a loss.
import cli
import codec
import io
import ./catalog { Catalog, Extent }
import ./cold { Cold }
import ./cold_folder { ColdFolder, Faults }
import ./delivery { Output }
import ./failure { Failure }
import ./hot { HotFolder, find_catalog, read_catalog }
import ./input
import ./offload
import ./options { Command, OffloadOptions, Options, RecordRange }
import ./policy { Policy, Prices, default_policy }
import ./reader
import ./recovery
import ./selection { Range, covers }
import ./status
import ./trim
import ./writer { Receipts }

fn main() -> u8 {
  options = cli.read<Options>("hotcold") catch e { return cli.report(e) }
  var account = Account(options)
  var complaint: LogLine? = none
  code = run(options, edit account) catch e {
    complaint = "hotcold: {e}"
    1
  }

  account.print_bill()  // A command that fails still has to pay.
  if complaint is some(message) { io.report(code, message) } else { code }
}

// Cold storage, and the prices that this command is charged at.
type Account { storage: ColdFolder, prices: Prices = default_policy.prices }

fn Account.new(options: Options) -> Account {
  faults = Faults {
    latency: options.latency,
    fail_percent: options.fail_percent,
    corrupt_percent: options.corrupt_percent,
  }

  Account {
    storage: ColdFolder(options.cold.path(), faults, options.seed else Random.below(1 << 62)),
  }
}

fn Account.print_bill(self) {
  usage = @storage.usage
  if usage.requests == 0 { return }
  requests = "{usage.requests.with_noun("request", "requests")} ({usage.failures} failed)"
  cost = @prices.cost(usage.requests, usage.bytes)
  io.print_error("cold storage: {requests}, {usage.bytes} bytes, cost {cost}")
}

fn run(options: Options, edit account: Account) -> u8 {
  hot = HotFolder(options.hot.path(), choose_bucket(options, edit account))
  bucket: Path = "{options.cold.path()}/{hot.bucket}"
  account.storage = account.storage.at(bucket)
  with Cold = edit account.storage { run_command(options.command, hot, bucket) }
}

// Returns the name of the store's folder in cold storage, and gives the account the store's prices.
fn choose_bucket(options: Options, edit account: Account) -> Text {
  match options.command {
    // A random name lets several stores share a cold folder.
    :init(_) => codec.hex(Random.bytes(8))
    :recover(chosen, settings) => {
      catalog = find_catalog(options.hot.path())
      account.prices = settings.applied_to(catalog?.policy else default_policy).prices
      with Cold = edit account.storage { recovery.choose_store(catalog, chosen.store) }
    }
    else => {
      catalog = read_catalog(options.hot.path())
      account.prices = catalog.policy.prices
      catalog.bucket
    }
  }
}

// Returns the exit code.
fn run_command(command: Command, hot: HotFolder, bucket: Path) -> u8 {
  if command.needs_current_catalog() {
    hot.make_subfolders()
    hot.check_catalog_is_current()
  }

  match command {
    :init(chosen) => create_store(hot, bucket, chosen.applied_to(default_policy))
    :set(chosen) =>
      hot.change((edit catalog) => { catalog.policy = chosen.applied_to(catalog.policy) })
    :status => Stdout.write(status.report(hot.load()))
    :append => append_input(hot)
    :seal => hot.seal()
    :offload(options) => upload_bundles(hot, options)
    :trim(size) => trim_store(hot, size.bytes)
    :read(ranges, options) => print_records(hot, ranges, options.numbers)
    :recover(_, settings) => {
      report = recovery.recover(hot, bucket.display(), settings, print_report)
      if not report.lost.is_empty() { return 3 }
    }
  }

  flush_output()
  0
}

// Prints are buffered and never fail, so this is where lost output is noticed.
fn flush_output() {
  if Stdout.flush() is :failed(reason) { fail io.error("standard output", reason) }
}

fn create_store(hot: HotFolder, bucket: Path, policy: Policy) {
  hot.create(Catalog(hot.bucket, policy), () => cold_folder.make_bucket(bucket))
}

type ReceiptPrinter {}

ReceiptPrinter is Receipts {
  fn acknowledge(self, added: Extent) {
    Console.print("appended {added}")
    flush_output()
  }
}

fn append_input(hot: HotFolder) {
  claim never uses Stdout except [ReceiptPrinter.acknowledge]

  with Receipts = ReceiptPrinter {} {
    input.for_each_batch(() => hot.load().policy.budget, records => writer.append(hot, records))
  } catch input.LineTooLong(_) {
    fail Failure.record_too_large(hot.load().record_count())
  }
}

fn upload_bundles(hot: HotFolder, options: OffloadOptions) {
  goal: offload.Goal = if options.all { :every_segment } else { :full_bundles }
  while offload.upload_bundle(hot, goal, options.accept_damage) is some(bundle) {
    Console.print("verified {bundle}")
  }
}

fn trim_store(hot: HotFolder, size: Size) {
  var dropped = List<Range>()
  trim.trim(hot, size, edit dropped) catch e {
    Stdout.write(trim.report(dropped))
    flush_output()
    fail e
  }

  Stdout.write(trim.report(dropped))
}

type LinePrinter { shows_numbers: Bool }

LinePrinter is Output {
  fn record(self, number: Size, bytes: [u8]) {
    claim io.printed() == (if @shows_numbers { "{number}\t".bytes } else { [] }) + bytes + ['\n']

    if @shows_numbers { Stdout.write("{number}\t") }
    Stdout.write(bytes)
    Stdout.write("\n")
  }

  fn flush(self) { flush_output() }
}

fn print_records(hot: HotFolder, asked: [RecordRange], shows_numbers: Bool) {
  claim reader.read_records.calls.size <= 1
  claim if succeeds { reader.read_records returned _ }
  claim never uses Stdout except [LinePrinter.record, Stdout.flush]

  record_count = hot.load().record_count()
  var ranges = asked.map(range => range.resolved(record_count))
  if asked.is_empty() { ranges.push(Range { first: 0, end: record_count }) }
  with Output = LinePrinter { shows_numbers } {
    reader.read_records(hot, ranges)
  } catch Failure(:damaged_record(number)) {
    if hot.load().is_lost(number) { fail Failure.lost_record(number) }
    fail Failure.damaged_record(number)
  }
}

fn print_report(report: recovery.Report) {
  Stdout.write(report.text())
  flush_output()
}

// The rest of this file is the rules that the whole program keeps, whichever command it runs. Stet
// only takes those in main's own file.

// A segment is only removed if the saved catalog has a verified copy of it.
claim before HotFolder.remove_segment(_, segment) {
  last HotFolder.load returned catalog
    and catalog.sealed.has(segment)
    and segment.end <= catalog.verified_end()
}

// The catalog only says so once every part has been read back, with the digest that it should have.
claim before Catalog.record_verified(_, upload) { offload.was_read_back(upload) }

// Assembling replaces the object, so what was read back before that doesn't count.
claim before Catalog.record_verified(_, upload) inside offload.finish_upload {
  (after cold.assemble(_, _) returned _ { offload.was_read_back(upload) })
    and after cold.assemble(_, _) failed _ { offload.was_read_back(upload) }
}

// Those digests come from `offload.begin_upload`, which takes them of the catalog's own segments.
claim before offload.begin_upload(_, _, segments, _) {
  last HotFolder.load returned catalog and catalog.has_sealed_run(segments)
}

claim never uses Catalog.begin_upload except [offload.begin_upload]

// The only object that's ever assembled is that of the upload under way, with its own digests.
claim before cold.assemble(object, digests) {
  last HotFolder.load returned catalog
    and catalog.upload is some(upload)
    and object == upload.object_name()
    and digests == upload.digests
}

// What has to be so whenever a segment's file is changed.
claim before HotFolder.extend_segment(_, given, _) inside HotFolder.change {
  may_write_to(given.open)
}

claim before HotFolder.cut_leftovers(_, given) inside HotFolder.change { may_write_to(given.open) }
claim before HotFolder.seal_open(_, given) inside HotFolder.change { may_write_to(given.open) }
claim before HotFolder.remove_segment(_, _) inside HotFolder.change { may_change_segments() }

// No segment is touched while a recovery is unfinished, or under a catalog that's behind the count.
spec fn may_change_segments() -> Bool {
  last HotFolder.is_recovering returned false and is_catalog_current()
}

// Only the open segment is cut or written to, and only past what the latest catalog has of it.
spec fn may_write_to(segment: Extent) -> Bool {
  may_change_segments()
    and last HotFolder.load returned catalog
    and segment == catalog.open
    and not HotFolder.extend_segment called
    and not HotFolder.save called
}

// No catalog is saved over one that's behind the count.
claim before HotFolder.save(_, _) inside HotFolder.change,
  HotFolder.create,
  HotFolder.save_recovered { not HotFolder.load called or is_catalog_current() }

spec fn is_catalog_current() -> Bool {
  last HotFolder.load returned catalog
    and last HotFolder.find_count returned count
    and Int(count else 0) <= catalog.record_count()
}

// The count never gets ahead of the saved catalog, so a crash can't make that look old.
claim before HotFolder.save_count(_, count) {
  count == 0 or (last HotFolder.save(_, saved) returned _ and saved.record_count() == count)
}

// These are the only ways to change a file, and each of HotFolder's has claims about which one.
claim never uses files except [
  files.read,
  io.lock,
  io.sync,
  io.make_folders,
  HotFolder.save,
  HotFolder.save_count,
  HotFolder.save_index,
  HotFolder.save_spare_index,
  HotFolder.save_note,
  HotFolder.end_recovery,
  HotFolder.extend_segment,
  HotFolder.cut_leftovers,
  HotFolder.remove_segment,
  HotFolder.rewrite_segment,
  cold.put_part,
  cold.assemble,
  cold.discard_parts,
]

claim never uses io.remove except [HotFolder.remove_segment, HotFolder.end_recovery]

// No catalog that's saved forgets a record, or counts one whose bytes aren't durable yet.
claim before HotFolder.save(hot, now) inside HotFolder.change,
  HotFolder.create,
  HotFolder.save_recovered {
    not HotFolder.load called
      or (last HotFolder.load(hot) returned was
        and now.keeps_records_of(was)
        and is_written(was, now))
  }

spec fn is_written(was: Catalog, now: Catalog) -> Bool {
  now.record_count() == was.record_count()
    or (last HotFolder.extend_segment(_, given, framed) returned _
      and given.open == was.open
      and now.open.first == was.open.first
      and now.open.size == was.open.size + framed.size)
}

// Every write keeps the saved catalog's budget.
claim before HotFolder.extend_segment(_, _, framed) {
  last HotFolder.load returned catalog
    and catalog.sealed.sum(segment => segment.size) + catalog.open.size + framed.size
      <= catalog.policy.budget
}

// A read is for exactly the records that the command line names.
claim before reader.read_records(_, ranges) {
  any cli.read<Options>(_, _, _, _, _) returned options {
    options.command is :read(asked, _)
      and last HotFolder.load returned catalog
      and every number: Int {
        covers(ranges, number) == is_asked_for(number, asked, catalog.record_count())
      }
  }
}

// With no ranges, the whole log is asked for.
spec fn is_asked_for(number: Int, asked: [RecordRange], record_count: Int) -> Bool {
  if asked.is_empty() { return 0 <= number < record_count }
  any range in asked { range.names(number, record_count) }
}

// A trim is to the size that the command line names.
claim before trim.trim(_, size, _) {
  any cli.read<Options>(_, _, _, _, _) returned options {
    options.command is :trim(asked) and size == asked.bytes
  }
}

// Only a recovery makes a catalog some other way, or replaces a whole segment. It has its own
// claims.
claim never uses HotFolder.save_recovered except [recovery.recover]
claim never uses HotFolder.rewrite_segment except [recovery.recover]
claim never uses HotFolder.end_recovery except [recovery.recover]

// Records go in and out only by way of the functions that have claims about them.
claim never uses HotFolder.extend_segment except [writer.fill_segment]
claim never uses Receipts except [writer.append]
claim never uses Output except [reader.read_records]
