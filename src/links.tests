// Copies a store with hard links, as `cp -al` does.
import file_details
import io
import server/scenarios { CommandResult, main_host }
import ./harness { hotcold, lines, output_of, run_in, segment_file, set_free_space, with_store }

fn link_folder(from: Path, to: Path) {
  io.make_folders(to)
  for entry in io.list(from) {
    if entry.stat.kind is :folder {
      link_folder("{from}/{entry.name}", "{to}/{entry.name}")
    } else {
      file_details.make_hard_link("{from}/{entry.name}", "{to}/{entry.name}")
    }
  }

  io.sync(to)
}

fn link_hot_to_twin() { main_host().run_function(() => link_folder("hot", "twin")) }

test "a linked copy doesn't overwrite or cut off the original's new record" with scenarios {
  with_store("", () => {
    _ = output_of("append", lines(0, 2))
    link_hot_to_twin()
    expect output_of("append", "orig\n") == "appended 3-3\n"
    _ = run_in("twin", each("append", "seal"), "copy\n")
    expect output_of("read 3") == "orig\n"
  })
}

type Few = Int where 0 <= it <= 4
type Change = append(Few) | seal | offload
type Changes = List<(Bool, Change)> where it.size <= 6

// Adds what a killed append would have left in the first segment's file.
fn leave_leftovers() {
  main_host().run_function(() => io.open_to_write(segment_file(0)).add("junk"))
}

test "linked stores each keep their own records, whatever is done to the other" (
  earlier: Few,
  has_leftovers: Bool,
  changes: Changes,
) with scenarios {
  with_store("--segment-size 40 --budget 60", () => {
    _ = output_of("append", lines(0, earlier - 1))
    if has_leftovers { leave_leftovers() }
    link_hot_to_twin()

    var logs = Map.of_pairs([("hot", lines(0, earlier - 1)), ("twin", lines(0, earlier - 1))])
    for step, (is_twin, change) in changes {
      store = if is_twin { "twin" } else { "hot" }
      (arguments, input) = match change {
        :append(count) => ("append", lines(100 * (step + 1), 100 * (step + 1) + count))
        :seal => ("seal", "")
        :offload => ("offload --all", "")
      }

      expect run_in(store, arguments, input).exit_code == 0
      logs[store] += input
      for name, log in logs { expect run_in(name, "read").stdout == log }
    }
  })
}

test "a crash as a linked copy is changed harms neither store" with scenarios {
  with_store("", () => {
    _ = output_of("append", lines(0, 1))
    leave_leftovers()
    link_hot_to_twin()
    result = simulate(() => run_in("twin", "append", "copy\n"))
    scenarios.power_loss()

    _ = output_of("append", "orig\n")
    expect run_in("twin", "seal").exit_code == 0
    expect output_of("read") == lines(0, 1) + "orig\n"
    kept = run_in("twin", "read").stdout
    expect kept == lines(0, 1) + "copy\n" or (kept == lines(0, 1) and result.stdout == "")
  })
}

test "records that follow an interrupted seal of a linked segment survive a power cut"
    with scenarios {
  with_store("", () => {
    _ = output_of("append", lines(0, 1))
    leave_leftovers()
    link_hot_to_twin()
    _ = simulate(only: [:crash], () => hotcold("seal"))
    _ = output_of("append", lines(2, 2))
    scenarios.power_loss()
    expect output_of("read") == lines(0, 2)
  })
}

test "a snapshot doesn't stop the original, even with no room to copy a segment" with scenarios {
  with_store("--keep-free 1000", () => {
    _ = output_of("append", lines(0, 999))
    link_hot_to_twin()
    set_free_space(2000)
    expect hotcold("append", "orig\n") == CommandResult { stdout: "appended 1000-1000\n" }
  })
}
