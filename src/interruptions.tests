// Interrupts a recovery, and runs other commands beside one.
import sim
import server/scenarios { power_loss, remove_file, write_file }
import ./harness {
  bytes_billed, command_line, files_in, first_segment, flip_byte, hotcold, lines, output_of,
  remove_folder, saved, with_store,
}

const sizes = "--segment-size 20 --bundle-size 40 --budget 50"

// The catalog and the count know of record 0 alone, and only cold storage has the others up to 11.
// So nothing but the recovery itself can stop an append.
fn with_unnoticed_restore(scene: fn()) {
  with_store(sizes, () => {
    _ = output_of("append", lines(0, 0))
    backup = ["hot/catalog", "hot/count", first_segment].map(path => (path, saved(path)))
    _ = output_of("append", lines(1, 12))
    _ = output_of("offload")
    remove_folder("hot")
    for (path, contents) in backup { write_file(path, contents) }
    scene()
  })
}

test "after a crash anywhere, a second run gives the same report and every record" with scenarios {
  with_store(sizes, () => {
    _ = output_of("append", lines(0, 12))
    _ = output_of("offload")
    [_, second, third] = files_in("cold") else panic("there are three bundles")
    remove_file(second)
    flip_byte(third, 13)
    if each(true, false) { remove_file("hot/catalog") } else { write_file("hot/catalog", "?") }

    report = "recovered 0-3\nlost 4-7\nrecovered 8-12\nnext record 13\n"
    first = simulate(() => hotcold("recover {sizes}"))
    if each(false, true) { power_loss() }
    again = hotcold("recover {sizes}")
    expect (again.stdout == report and again.exit_code == 3)
      or (first.stdout == report and again.stdout == "next record 13\n")

    _ = output_of("append", lines(13, 18))
    power_loss()
    expect output_of("read 0-3 8-") == lines(0, 3) + lines(8, 18)
  })
}

test "after a crash anywhere, a loss that the catalog had is still reported" with scenarios {
  with_store(sizes, () => {
    _ = output_of("append", lines(0, 2))
    remove_file(first_segment)

    report = "lost 0-1\nnext record 3\n"
    first = simulate(() => hotcold("recover"))
    if each(false, true) { power_loss() }
    again = hotcold("recover")
    expect (again.stdout == report and again.exit_code == 3)
      or (first.stdout == report and again.stdout == "next record 3\n")
    expect output_of("recover") == "next record 3\n"
  })
}

test "a file that's put back after a crash is only recovered if it had been given up"
    with scenarios {
  with_store(sizes, () => {
    _ = output_of("append", lines(0, 2))
    contents = saved(first_segment)
    remove_file(first_segment)
    _ = simulate(only: [:crash], () => hotcold("recover"))

    gained = if output_of("status").contains("lost") { "recovered 0-1\n" } else { "" }
    write_file(first_segment, contents)
    expect output_of("recover") == "{gained}next record 3\n"
  })
}

test "a recovery that has finished survives a power cut, even after one that crashed"
    with scenarios {
  with_store(sizes, () => {
    _ = output_of("append", lines(0, 4))
    _ = output_of("offload")
    remove_folder("hot")
    if simulate(() => hotcold("recover --block-size 1")).exit_code != 0 {
      _ = output_of("recover --block-size 1")
    }

    power_loss()
    expect bytes_billed(hotcold("read 2")) == 10
    expect output_of("append", "a\n") == "appended 4-4\n"
  })
}

test "whole records that a killed append left are kept for good, or not at all" with scenarios {
  with_store("", () => {
    _ = output_of("append", lines(0, 0))
    _ = simulate(() => hotcold("append", lines(1, 2)))
    if each(false, true) { remove_file("hot/catalog") }
    report = output_of("recover")
    power_loss()
    kept = output_of("read")
    expect lines(0, 2).starts_with(kept) and report.ends_with("next record {kept.count("\n")}\n")
  })
}

test "a killed run's bundles aren't fetched again, and no append gets in between" with scenarios {
  with_unnoticed_restore(() => {
    // It's killed while it waits for the listing, or for each bundle in turn.
    requests = each(0..4)
    running = scenarios.start_command(command_line("--latency 1m recover"))
    scenarios.wait(1m * requests + 30s)
    expect hotcold("append", "x\n").exit_code == 1
    if each(true, false) { scenarios.kill() } else { power_loss() }

    expect running.stdout() == "" and hotcold("append", "x\n").exit_code == 1
    again = hotcold("recover")
    expect again.stdout == "recovered 1-11\nnext record 12\n"
    expect bytes_billed(again) == 40 * min(4 - requests, 3)
    expect output_of("append", lines(12, 12)) == "appended 12-12\n"
    expect output_of("read") == lines(0, 12)
  })
}

test "outage after outage, it goes on from where it was" (seed: u8) with scenarios {
  with_unnoticed_restore(() => {
    expect hotcold("--fail-percent 100 recover").stderr.ends_with("cold storage is unavailable\n")
    for attempt in 0..3 {
      expect hotcold("append", "x\n").exit_code == 1
      faults = "--fail-percent 85 --corrupt-percent 30 --seed {Int(seed) * 3 + attempt}"
      result = hotcold("{faults} recover")
      expect result.stdout
        == if result.exit_code == 0 { "recovered 1-11\nnext record 12\n" } else { "" }
      if result.exit_code == 0 { break }
    }

    noted = files_in("hot/recovery").size
    is_finished = output_of("status").starts_with("records    12\n")
    expect bytes_billed(hotcold("recover")) == if is_finished { 0 } else { 40 * (3 - noted) }
    expect output_of("read") == lines(0, 11)
  })
}

test "an append that's already running waits, and goes on after the recovered records"
    with scenarios {
  with_unnoticed_restore(() => {
    appending = scenarios.start_command(command_line("append"))
    scenarios.wait(1s)
    recovering = scenarios.start_command(command_line("--latency 1m recover"))
    scenarios.wait(1s)
    appending.type_text(lines(12, 12))
    appending.close_input()
    expect recovering.wait_for_exit(10m) == 0 and appending.wait_for_exit(1m) == 0
    expect appending.stdout() == "appended 12-12\n" and output_of("read") == lines(0, 12)
  })
}

test "a recovery can be held up anywhere while another command runs" with scenarios {
  set_time_limit(120s)
  with_store(sizes, () => {
    _ = output_of("append", lines(0, 6))
    remove_file("hot/index/00000000000000000")
    command = each("append", "offload --all", "recover", "read")
    operation = each(1..=200)
    (report, other) = sim.pause_at_file_operation(
      operation,
      1s,
      () => output_of("recover"),
      _ => hotcold(command, lines(7, 7)),
    )

    if operation == 200 { expect other is none }  // So no operation was left out.
    if other is some(result) and result.exit_code != 0 {
      expect command != "read" and command != "recover"
      expect result.stderr.contains("a recovery is unfinished")
    }

    last = if other?.stdout == "appended 7-7\n" { 7 } else { 6 }
    expect report == "next record 7\n" or report == "next record {last + 1}\n"
    expect output_of("read") == lines(0, last)
  })
}
