// hotcold HOT COMMAND
//
// It exits with 1 if the command fails, and with 2 if the command line is wrong.
import cli
import codec
import io
import ./catalog { Catalog }
import ./delivery { Output }
import ./hot { HotFolder }
import ./input
import ./options { Options, RecordRange }
import ./policy { Policy, default_policy }
import ./reader
import ./selection { Range, Selection }
import ./writer

type LinePrinter { shows_numbers: Bool }

LinePrinter is Output {
  fn record(self, number: Size, bytes: [u8]) {
    if @shows_numbers { Stdout.write("{number}\t") }
    Stdout.write(bytes)
    Stdout.write("\n")
  }
}

fn print_records(hot: HotFolder, asked: [RecordRange], shows_numbers: Bool) {
  record_count = hot.load().record_count()
  var ranges = asked.map(range => range.resolved(record_count))
  if asked.is_empty() { ranges.push(Range { first: 0, end: record_count }) }
  with Output = LinePrinter { shows_numbers } { reader.read_records(hot, Selection.of(ranges)) }
}

fn create_store(hot: HotFolder, policy: Policy) {
  // A random name lets several stores share one cold folder.
  hot.create(Catalog(codec.hex(Random.bytes(8)), policy))
}

fn append_input(hot: HotFolder) {
  _ = hot.load()  // A wrong folder is reported before any input is consumed.
  input.for_each_batch(records => {
    writer.append(hot, records, added => Console.print("appended {added.first}-{added.end - 1}"))
  })
}

fn run(options: Options) {
  hot = HotFolder(options.hot.path())
  match options.command {
    :init(chosen) => create_store(hot, chosen.applied_to(default_policy))
    :append => append_input(hot)
    :seal => writer.seal(hot)
    :read(ranges, read_options) => print_records(hot, ranges, read_options.numbers)
  }
}

fn main() -> u8 {
  options = cli.read<Options>("hotcold") catch e { return cli.report(e) }
  run(options) catch e { return io.report(1, "hotcold: {e}") }
  0
}
