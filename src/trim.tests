import sim
import server/scenarios { CommandResult, power_loss, remove_file, start_command, write_file }
import ./harness {
  command_line, files_in, flip_byte, hotcold, lines, local_segments, local_size, output_of, refusal,
  saved, segment_path, set_failing_calls, set_free_space, with_store,
}

test "it drops the oldest segments, and no more than it has to" with scenarios {
  with_store("--segment-size 28", () => {
    _ = output_of("append", List.filled_by(7, at => "login {100 + at}\n").join(""))
    expect output_of("offload --all") == "verified 0-5\n"
    expect hotcold("trim 70") == CommandResult { stdout: "dropped 0-1\n" }
    expect hotcold("trim 41") == CommandResult { stdout: "dropped 2-5\n" }
    expect hotcold("trim 1K") == CommandResult {}

    result = hotcold("read -n 5-")
    expect result.stdout == "5\tlogin 105\n6\tlogin 106\n"
    expect result.stderr.starts_with("cold storage: 1 request ")

    write_file(segment_path(6), "")
    recovery = hotcold("recover")
    expect recovery.stdout == "lost 6-6\nnext record 7\n" and recovery.exit_code == 3
  })
}

test "a size of 0 seals and uploads by itself, and the log goes on as it would have"
    with scenarios {
  with_store("--segment-size 20 --budget 90", () => {
    expect hotcold("trim 0") == CommandResult {}
    _ = output_of("append", lines(0, 4))
    settings = output_of("status").cut_text("space").1
    expect hotcold("trim 0") == CommandResult {
      stdout: "dropped 0-4\n",
      stderr: "cold storage: 4 requests (0 failed), 100 bytes, cost 200100\n",
    }

    expect files_in("hot/segments").is_empty() and hotcold("trim 0") == CommandResult {}
    expect output_of("status").cut_text("space").1 == settings
    expect output_of("append", lines(5, 8)) == "appended 5-6\nappended 7-8\n"
    expect local_segments() == [5, 7] and output_of("read") == lines(0, 8)
  })
}

test "an open segment that fits stays open, and only the bundles that it takes are uploaded"
    with scenarios {
  with_store("--segment-size 20 --bundle-size 40", () => {
    _ = output_of("append", lines(0, 10))
    expect output_of("trim 90") == "dropped 0-1\n" and files_in("cold").size == 1
    expect output_of("trim 10") == "dropped 2-9\n"
    expect output_of("append", lines(11, 11)) == "appended 11-11\n" and local_segments() == [10]
  })
}

test "while nothing can be verified, it drops what already is, and says why it stopped"
    with scenarios {
  with_store("--segment-size 20 --bundle-size 40", () => {
    _ = output_of("append", lines(0, 6))
    _ = output_of("offload")
    (fault, reason) =
      each(("--fail-percent", "is unavailable"), ("--corrupt-percent", "keeps arriving damaged"))
    result = hotcold("{fault} 100 --seed 1 trim 0")
    expect result.exit_code == 1 and result.stdout == "dropped 0-3\n"
    expect result.stderr.starts_with("cold storage: ") and result.stderr.ends_with("{reason}\n")
    expect local_segments() == [4, 6]

    expect output_of("trim 0") == "dropped 4-6\n" and output_of("read") == lines(0, 6)
  })
}

test "a damaged segment stays, and doesn't hold back those before it" with scenarios {
  with_store("--segment-size 20", () => {
    _ = output_of("append", lines(0, 6))
    if each(false, true) { _ = hotcold("--fail-percent 100 offload --all") }
    flip_byte(segment_path(4), 3)

    size = each(30, 29, 0)
    result = hotcold("trim {size}")
    expect result.stdout == "dropped 0-3\n" and local_segments() == [4, 6]
    expect result.exit_code == if size == 30 { 0 } else { 1 }
    expect result.stderr.ends_with("starts at record 4 is damaged\n") == (size < 30)

    _ = output_of("offload --all --accept-damage")
    expect output_of("trim 0") == "dropped 4-6\n"
    expect output_of("read 0-3 5-") == lines(0, 3) + lines(5, 6)
  })
}

test "a gap in the segments ends a run" with scenarios {
  with_store("--segment-size 20", () => {
    _ = output_of("append", lines(0, 6))
    remove_file(segment_path(2))
    expect hotcold("recover").stdout == "lost 2-3\nnext record 7\n"
    expect output_of("trim 0") == "dropped 0-1\ndropped 4-6\n"
    expect output_of("read 0-1 4-") == lines(0, 1) + lines(4, 6)
  })
}

test "it works on a disk that's completely full" with scenarios {
  with_store("--segment-size 2000 --bundle-size 2000", () => {
    _ = output_of("append", lines(0, 299))
    _ = output_of("offload")
    set_free_space(0)
    expect hotcold("trim 3000") == CommandResult {}
    expect hotcold("trim 1000") == CommandResult { stdout: "dropped 0-199\n" }
  })
}

test "a missing or malformed size is a wrong command line, and 0 is still no budget"
    with scenarios {
  with_store("", () => {
    _ = output_of("append", lines(0, 0))
    for size in ["", "-1", "x", "0.5", "1Q", "0 0", "99999999999999999999"] {
      expect hotcold("trim {size}").exit_code == 2
    }

    expect hotcold("trim x").stderr.contains("must be a size, such as 0,")
    no_budget = hotcold("set --budget 0")
    expect no_budget.exit_code == 2 and no_budget.stderr.contains("a size of at least 1 byte")
    expect output_of("trim 1.5G") == "" and local_size() == 10
  })
}

test "it's refused under an old catalog, or while a recovery is unfinished" with scenarios {
  with_store("--segment-size 20", () => {
    _ = output_of("append", lines(0, 2))
    _ = output_of("offload --all")
    backup = saved("hot/catalog")
    _ = output_of("append", lines(3, 3))
    write_file("hot/catalog", backup)
    expect hotcold("trim 0")
      == refusal("the catalog is older than the log, which has had 4 records; run `recover`")

    _ = hotcold("--fail-percent 100 recover")
    expect hotcold("trim 0").stderr.contains("a recovery is unfinished")
    expect local_segments() == [0, 2]
  })
}

test "it finishes on a busy store, and leaves what was appended meanwhile" with scenarios {
  with_store("--segment-size 20 --bundle-size 20", () => {
    _ = output_of("append", lines(0, 2))
    trimming = start_command(command_line("--latency 1s trim 0"))

    // Records come faster than it can upload them.
    for number in 3..15 {
      scenarios.wait(1s)
      expect output_of("append", lines(number, number)) == "appended {number}-{number}\n"
    }

    expect trimming.exit_code() == 0 and trimming.stdout() == "dropped 0-2\n"
    expect local_segments()[0] == 3 and output_of("read") == lines(0, 14)
  })
}

test "it only waits for an offload to verify the segments that it needs" with scenarios {
  with_store("--segment-size 10 --bundle-size 10", () => {
    _ = output_of("append", lines(0, 19))
    slow = start_command(command_line("--latency 1s offload"))
    scenarios.wait(1s)
    trimming = start_command(command_line("trim 180"))
    expect trimming.wait_for_exit(10s) == 0 and trimming.stdout() == "dropped 0-1\n"
    expect trimming.stderr() == "" and slow.exit_code() is none
    expect slow.wait_for_exit(5m) == 0 and output_of("read") == lines(0, 19)
  })
}

test "it can be held up anywhere while another command runs, and still drops no more than it must"
    with scenarios {
  set_time_limit(120s)
  with_store("--segment-size 20 --bundle-size 40 --budget 50", () => {
    _ = output_of("append", lines(0, 4))
    command = each("trim 30", "append", "recover")
    operation = each(1..=240)
    (printed, other) = sim.pause_at_file_operation(
      operation,
      1s,
      () => output_of("trim 30"),
      _ => output_of(command, lines(5, 5)),
    )

    if operation == 240 { expect other is none }  // So no operation was left out.

    // A record that it saw being appended may have taken a second segment with it.
    was_appended = other == "appended 5-5\n"
    expect local_segments() == [2, 4] or (was_appended and local_segments() == [4])
    if command == "trim 30" { expect printed + (other else "") == "dropped 0-1\n" }
    expect output_of("read") == lines(0, if was_appended { 5 } else { 4 })
  })
}

test "a read loses nothing when the open segment is trimmed away under it" with scenarios {
  with_store("--segment-size 20", () => {
    _ = output_of("append", lines(0, 2))
    operation = each(1..=40)
    (printed, trimmed) = sim.pause_at_file_operation(
      operation,
      1m,
      () => output_of("read 0-2"),
      _ => {
        _ = output_of("append", lines(3, 3))
        output_of("trim 0")
      },
    )

    expect printed == lines(0, 2) and trimmed is none | some("dropped 0-3\n")
    if operation == 40 { expect trimmed is none }  // So no operation was left out.
  })
}

test "what a killed append left doesn't stay beyond the size" with scenarios {
  with_store("--segment-size 30", () => {
    _ = output_of("append", lines(0, 0))
    if each(false, true) { _ = output_of("seal") }
    _ = simulate(only: [:crash], () => hotcold("append", lines(1, 2)))
    kept = output_of("read")

    size = each(0, 10)
    _ = output_of("trim {size}")
    power_loss()
    expect local_size() == if size == 10 and kept == lines(0, 0) { 10 } else { 0 }
    expect output_of("read") == kept
  })
}

test "a kill, a power cut or a disk error anywhere loses nothing, and a second run finishes"
    with scenarios {
  set_time_limit(120s)
  with_store("--segment-size 20 --bundle-size 40 --part-size 25", () => {
    _ = output_of("append", lines(0, 6))
    _ = output_of("offload")
    size = each(0, 10)
    result = simulate(() => hotcold("trim {size}"))
    if each(false, true) { power_loss() }

    (last, kept) = if size == 0 { (6, List<Int>()) } else { (5, [6]) }
    if result.exit_code == 0 {
      expect result.stdout == "dropped 0-{last}\n" and local_segments() == kept
    }

    expect local_segments().last_items(kept.size) == kept and output_of("read") == lines(0, 6)
    _ = output_of("trim {size}")
    expect local_segments() == kept and output_of("append", lines(7, 7)) == "appended 7-7\n"
    expect output_of("read") == lines(0, 7)
  })
}

test "after a disk error, it prints what it removed" with scenarios {
  with_store("--segment-size 10", () => {
    _ = output_of("append", lines(0, 3))
    _ = output_of("offload --all")
    call = each(0..100)
    set_failing_calls([call])
    result = hotcold("trim 10")
    set_failing_calls([])

    removed = 4 - local_segments().size
    expect result.stdout == if removed == 0 { "" } else { "dropped 0-{removed - 1}\n" }
    expect if result.exit_code == 0 { removed == 3 } else { result.exit_code == 1 }
    if call == 99 { expect result.exit_code == 0 }  // So no call was left out.
  })
}
