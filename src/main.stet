// hotcold HOT COMMAND
//
// It exits with 1 if the command fails, and with 2 if the command line is wrong.
import cli
import io
import ./catalog { Catalog }
import ./hot { HotFolder }
import ./input
import ./options { Options }
import ./policy { default_policy }
import ./writer

fn append_input(hot: HotFolder) {
  _ = hot.load()  // A wrong folder is reported before any input is consumed.
  input.for_each_batch(records => {
    writer.append(hot, records, added => Console.print("appended {added.first}-{added.end - 1}"))
  })
}

fn run(options: Options) {
  hot = HotFolder(options.hot.path())
  match options.command {
    :init(chosen) => hot.create(Catalog(chosen.applied_to(default_policy)))
    :append => append_input(hot)
    :seal => writer.seal(hot)
  }
}

fn main() -> u8 {
  options = cli.read<Options>("hotcold") catch e { return cli.report(e) }
  run(options) catch e { return io.report(1, "hotcold: {e}") }
  0
}
