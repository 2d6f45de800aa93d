// Copies a store with hard links, as `cp -al` does.
import file_details
import io
import server/scenarios { CommandResult, main_host, run_command }
import ./harness { lines, output_of, with_store }

fn link_folder(from: Path, to: Path) {
  io.make_folders(to)
  for entry in io.list(from) {
    if entry.stat.kind is :folder {
      link_folder("{from}/{entry.name}", "{to}/{entry.name}")
    } else {
      file_details.make_hard_link("{from}/{entry.name}", "{to}/{entry.name}")
    }
  }
}

fn link_hot_to_twin() { main_host().run_function(() => link_folder("hot", "twin")) }

fn run_in(store: Str, arguments: Str, input: Str = "") -> CommandResult {
  run_command("{store} cold --fail-percent 0 {arguments}", input: input)
}

test "a linked copy doesn't overwrite or cut off the original's new record" with scenarios {
  with_store("", () => {
    _ = output_of("append", lines(0, 2))
    link_hot_to_twin()
    expect output_of("append", "orig\n") == "appended 3-3\n"
    _ = run_in("twin", each("append", "seal"), "copy\n")
    expect output_of("read 3") == "orig\n"
  })
}
