// Runs several commands on one store at the same time.
import io
import random
import sim
import tasks
import server/scenarios { check_concurrent }
import ./harness {
  command_line, files_in, lines, local_segments, local_size, output_of, with_store,
}

const policy = "--segment-size 20 --bundle-size 40 --part-size 25 --budget 50"

test "two appends, or an append and a seal, take turns" with scenarios {
  with_store("", () => {
    _ = output_of("append", lines(0, 0))
    check_concurrent(
      command_line(each("append", "seal")),
      command_line(each("append", "seal")),
      reads: [command_line("read"), command_line("status")],
      first_input: "first\n",
      second_input: "second\n",
    )
  })
}

test "a read loses nothing when its segments are uploaded and dropped under it" with scenarios {
  with_store(policy, () => {
    _ = output_of("append", lines(0, 6))
    operation = each(1..=40)
    (printed, dropped) = sim.pause_at_file_operation(
      operation,
      1m,
      () => output_of("read 0-6"),
      _ => {
        _ = output_of("append", lines(7, 13))
        local_segments()[0] > 6
      },
    )

    expect printed == lines(0, 6) and dropped != false
    if operation == 40 { expect dropped is none }  // So no operation was left out.
  })
}

test "an append or an offload can be held up anywhere while another one runs" with scenarios {
  set_time_limit(120s)
  with_store(policy, () => {
    _ = output_of("append", lines(0, 4))
    (held, other) = (each("append", "offload"), each("append", "offload"))
    operation = each(1..=340)
    (first, second) = sim.pause_at_file_operation(
      operation,
      1s,
      () => output_of(held, "first\n"),
      _ => output_of(other, "other\n"),
    )

    if operation == 340 { expect second is none }  // So no operation was left out.
    var added = 0
    for (printed, line) in [(first, "first\n"), (second else "", "other\n")] {
      range = printed.trim().strip_prefix("appended ") else continue
      expect output_of("read {range}") == line
      added += 1
    }

    log = output_of("read")
    expect log.starts_with(lines(0, 4)) and log.count("\n") == 5 + added
    expect local_size() <= 50 and files_in("cold").size == 1
  })
}

test "appends and reads don't wait for a slow upload" with scenarios {
  with_store(policy, () => {
    _ = output_of("append", lines(0, 2))
    slow = scenarios.start_command(command_line("--latency 1m offload --all"))
    scenarios.wait(1s)
    _ = output_of("append", lines(3, 4))
    expect output_of("read") == lines(0, 4) and slow.exit_code() is none
    expect slow.wait_for_exit(10m) == 0 and output_of("read") == lines(0, 4)
  })
}

test "an append that needs room only waits for an offload to verify enough" with scenarios {
  with_store("--budget 200 --segment-size 10 --bundle-size 10", () => {
    _ = output_of("append", lines(0, 19))
    slow = scenarios.start_command(command_line("--latency 500ms offload"))
    scenarios.wait(1s)
    appending = scenarios.start_command(command_line("--latency 500ms append"))
    appending.type_text(lines(20, 20))
    appending.close_input()

    expect appending.wait_for_exit(2s) == 0 and appending.stdout() == "appended 20-20\n"
    expect appending.stderr() == "" and slow.exit_code() is none
    expect slow.wait_for_exit(5m) == 0 and slow.stdout().ends_with("verified 19-19\n")
    expect output_of("read") == lines(0, 20)
  })
}

type Needed = Int where 1 <= it <= 3

test "an append takes no longer beside another upload than the bundles that it needs" (
  needed: Needed,
  delay: u8,
) with scenarios {
  with_store("--budget 80 --segment-size 10 --bundle-size 10", () => {
    _ = output_of("append", lines(0, 7))
    slow = scenarios.start_command(
      command_line("--latency 1s {each("offload", "offload --all", "trim 0")}")
    )
    scenarios.wait(20ms * Int(delay))
    appending = scenarios.start_command(command_line("--latency 1s append"))
    appending.type_text(lines(8, 7 + needed))
    appending.close_input()

    // A bundle takes four requests, and some time on the disk.
    expect appending.wait_for_exit(4500ms * needed + 500ms) == 0
    expect slow.wait_for_exit(5m) == 0 and output_of("read") == lines(0, 7 + needed)
    expect files_in("cold").size >= 7
  })
}

test "two writers, two offloads and a reader at once lose and repeat nothing" (seed: u32)
    with scenarios {
  with_store(policy, () => {
    _ = output_of("append", lines(0, 3))
    commands: List<(Str, Text)> = [
      ("append", lines(1000, 1002)),
      ("append", lines(2000, 2002)),
      ("offload --all", ""),
      ("offload", ""),
      ("read", ""),
    ]

    // They start together, or spread out so that some arrive during another's upload or drop.
    spread_ms = each(1, 50, 200, 400)
    var rng = random.new(seed)
    delays = commands.map(_ => 1ms * rng.below(spread_ms))
    printed = simulate(only: [], () => {
      tasks.map_index(commands.size, at => {
        sim.sleep(delays[at])
        output_of(commands[at].0, commands[at].1)
      })
    })

    log = output_of("read")
    expect log.starts_with(lines(0, 3)) and log.count("\n") == 10
    expect printed[4].starts_with(lines(0, 3)) and log.starts_with(printed[4])
    for writer, prefix in ["r1", "r2"] {
      expect log.lines().filter(line => line.starts_with(prefix)) == commands[writer].1.lines()

      // The numbers that it was given are those of its own records.
      ranges = printed[writer].replace("appended", "").replace("\n", "")
      expect output_of("read {ranges}") == commands[writer].1
    }
  })
}

// Starts a new log, as an operator would: the store is moved to "old", and another takes its place.
fn replace_store() {
  scenarios.main_host().run_function(() => io.rename("hot", "old"))
  _ = output_of("init {policy}")
}

test "an append that outlives its store doesn't lose records in the next one" with scenarios {
  with_store(policy, () => {
    running = scenarios.start_command(command_line("append"))
    running.type_text("first\n")
    scenarios.wait(2s)
    replace_store()
    running.type_text(lines(0, 9))
    running.close_input()
    expect running.wait_for_exit(1m) is not none

    expect output_of("read") == ""
    expect running.exit_code() == 1 and running.stdout() == "appended 0-0\n"
    expect running.stderr() == "hotcold: another store has taken this one's place\n"
  })
}

test "whichever command is waiting when its store is replaced, both stores stay whole"
    with scenarios {
  with_store(policy, () => {
    _ = output_of("append", lines(0, 8))
    command = each("append", "offload --all", "read")
    running = scenarios.start_command(command_line("--latency 1s {command}"))
    running.type_text(lines(9, 14))
    running.close_input()

    // That's during each of its requests in turn, and then after its last.
    seconds = each(0..=20)
    scenarios.wait(1s * seconds + 500ms)
    if seconds == 20 { expect running.exit_code() == 0 }
    replace_store()
    _ = output_of("append", lines(100, 108))
    expect running.wait_for_exit(1m) is some(0 | 1)

    expect output_of("read") == lines(100, 108)
    kept = scenarios.run_command("old cold --fail-percent 0 read")
    expect kept.exit_code == 0 and lines(0, 14).starts_with(kept.stdout)
    expect kept.stdout.starts_with(lines(0, 8))
    if command == "read" { expect lines(0, 8).starts_with(running.stdout()) }
  })
}
