// Tries a kill, a power cut and a failing disk at each file operation of the commands that write.
import random
import sim
import server/scenarios { CommandResult, check_all_or_nothing, power_loss }
import ./harness {
  command_line, files_in, first_segment, hotcold, lines, local_segments, local_size, output_of,
  saved, set_failing_calls, with_no_store, with_store,
}

const policy = "--segment-size 20 --bundle-size 40 --part-size 25 --budget 50"

test "a store is made whole or not at all" with scenarios {
  with_no_store(() => {
    result = simulate(() => hotcold("init"))
    if result.exit_code != 0 { _ = hotcold("init") }
    _ = output_of("append", lines(0, 0))
    _ = output_of("seal")
    power_loss()
    expect output_of("offload --all") == "verified 0-0\n"
  })
}

test "an append within a segment, or a seal, is all or nothing" with scenarios {
  with_store("", () => {
    _ = output_of("append", lines(0, 0))
    check_all_or_nothing(command_line(each("append", "seal")), input: lines(1, 2), reads: [
      command_line("read"),
      command_line("status"),
    ])
  })
}

// Expects the log to have its earlier records and all that an append printed, and returns its size.
fn count_kept(earlier: Int, printed: Str) -> Int {
  kept = output_of("read")
  count = kept.count("\n")
  expect kept == lines(0, count - 1) and count >= earlier
  for line in printed.lines() {
    expect line.cut('-').1?.to_int() is some(last) and last < count
  }

  expect local_size() <= 50
  count
}

test "an append that has to upload and drop keeps every record that it acknowledged"
    with scenarios {
  with_store(policy, () => {
    _ = output_of("append", lines(0, 2))
    result = simulate(() => hotcold("append", lines(3, 7)))
    if each(false, true) { power_loss() }

    count = count_kept(3, result.stdout)
    expect result.exit_code != 0 or count == 8

    _ = output_of("append", lines(count, 11))
    power_loss()
    expect output_of("read") == lines(0, 11)
    expect local_segments() == [8, 10]
  })
}

fn unreliable(seed: Int) -> Text { "--fail-percent 25 --corrupt-percent 25 --seed {seed}" }

test "a crash during retries and repairs loses nothing that was acknowledged" with scenarios {
  with_store(policy, () => {
    _ = output_of("append", lines(0, 3))
    result = simulate(() => hotcold("{unreliable(10)} append", lines(4, 5)))

    // With this seed some requests fail, and a damaged part has to be sent again.
    if not Sim.has_faults() {
      expect result.stderr.contains("10 requests (2 failed), 95 bytes")
    }

    power_loss()
    count = count_kept(4, result.stdout)
    expect result.exit_code != 0 or count == 6

    _ = output_of("append", lines(count, 8))
    expect local_segments() == [4, 6, 8] and output_of("read") == lines(0, 8)
  })
}

type Interruption = kill | power_cut | disk_error
type Interruptions = List<Interruption> where 1 <= it.size <= 6

// Interrupts the command at one of its file operations, if it makes that many.
fn interrupted(how: Interruption, operation: Int, arguments: Str, input: Str) -> CommandResult {
  (result, _) = sim.pause_at_file_operation(
    operation,
    1m,
    () => hotcold(arguments, input),
    _ => {
      match how {
        :kill => scenarios.kill()
        :power_cut => power_loss()
        :disk_error => set_failing_calls([0])
      }
    },
  )

  set_failing_calls([])
  result
}

fn crash_after_crash(interruptions: [Interruption], seed: u32) {
  with_store(policy, () => {
    _ = output_of("append", lines(0, 3))
    var count = 4, rng = random.new(seed)
    for how in interruptions {
      append = "{unreliable(rng.below(1_000_000))} append"
      result = interrupted(how, 1 + rng.below(400), append, lines(count, count + 3))
      kept = count_kept(count, result.stdout)
      expect result.exit_code != 0 or kept == count + 4
      count = kept
    }

    _ = output_of("append", lines(count, count + 5))
    power_loss()
    expect local_segments()[0] >= count and output_of("read") == lines(0, count + 5)
  })
}

test "crash after crash on unreliable storage loses nothing that was acknowledged" (
  interruptions: Interruptions,
  seed: u32,
) with scenarios {
  crash_after_crash(interruptions, seed)
}

test "five kills lose nothing, with a seed whose damage can hide itself" with scenarios {
  crash_after_crash(List.filled(5, Interruption.kill), 13)
}

test "what a killed append left behind stays cut off once its segment is sealed" with scenarios {
  with_store("", () => {
    _ = output_of("append", lines(0, 0))
    _ = simulate(only: [:crash], () => hotcold("append", lines(1, 2)))
    _ = output_of("seal")
    power_loss()
    expect local_size() == 10 * output_of("read").count("\n")
  })
}

test "leftovers stay cut off even if the first seal is interrupted" with scenarios {
  with_store("", () => {
    _ = output_of("append", lines(0, 0))
    committed = saved(first_segment)
    scenarios.write_file(first_segment, concat([committed, "leftovers"]))
    _ = simulate(() => hotcold("seal"))
    _ = output_of("seal")
    power_loss()
    expect local_size() == 10 and output_of("read") == lines(0, 0)
  })
}

test "an offload can be finished after any failure, and leaves no parts behind" with scenarios {
  with_store(policy, () => {
    _ = output_of("append", lines(0, 4))
    _ = simulate(() => hotcold("offload"))
    _ = output_of("offload")
    _ = output_of("--fail-percent 100 append", lines(5, 8))
    power_loss()
    expect local_segments() == [4, 6, 8]
    expect output_of("read") == lines(0, 8)
    expect files_in("cold").size == 1
  })
}

test "a read that meets a disk error prints the start of its answer, and says so" with scenarios {
  with_store(policy, () => {
    _ = output_of("append", lines(0, 9))
    var failures = 0
    for call in 0..60 {
      set_failing_calls([call])
      result = hotcold("read")
      expect lines(0, 9).starts_with(result.stdout)
      expect result.exit_code == if result.stdout == lines(0, 9) { 0 } else { 1 }
      failures += result.exit_code
    }

    expect failures > 0
  })
}
