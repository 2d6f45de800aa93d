import server/scenarios { CommandResult, start_command }
import ./harness {
  command_line, hotcold, lines, local_segments, output_of, refusal, set_free_space, with_store,
}

test "verified segments stay until their space is needed, and go oldest first" with scenarios {
  with_store("--segment-size 20 --budget 60", () => {
    _ = output_of("append", lines(0, 5))
    _ = output_of("offload --all")
    expect local_segments() == [0, 2, 4]

    expect hotcold("append", lines(6, 6)) == CommandResult { stdout: "appended 6-6\n" }
    expect local_segments() == [2, 4, 6]
    expect output_of("read") == lines(0, 6)
  })
}

test "an input far larger than the budget is moved out as it comes in" with scenarios {
  with_store("--segment-size {each(10, 999)} --budget 35", () => {
    _ = output_of("append", lines(0, 29))
    expect local_segments()[0] == 27
    expect output_of("read") == lines(0, 29)
  })
}

test "while nothing can be verified, appends stop at the budget and nothing is dropped"
    with scenarios {
  with_store("--segment-size 20 --budget 40", () => {
    result =
      hotcold("{each("--fail-percent", "--corrupt-percent")} 100 --seed 1 append", lines(0, 9))
    expect result.exit_code == 1 and result.stdout == "appended 0-1\nappended 2-3\n"
    expect result.stderr.contains("local space is low")
    expect local_segments() == [0, 2]

    _ = output_of("append", lines(4, 9))
    expect output_of("read") == lines(0, 9)
  })
}

test "a disk that's filling up has segments dropped, even within the budget" with scenarios {
  with_store("--segment-size 20 --keep-free 100000", () => {
    _ = output_of("append", lines(0, 4))
    _ = output_of("offload --all")
    set_free_space(100_005)
    _ = output_of("append", lines(5, 5))
    expect local_segments() == [2, 4]

    set_free_space(50_000)
    expect hotcold("append", lines(6, 6))
      == refusal("the disk would have too little free space, even with every segment dropped")
    expect local_segments() == [2, 4]
  })
}

test "records that fit on the disk aren't refused for coming with others" with scenarios {
  with_store("--keep-free 100000", () => {
    set_free_space(100_055)
    expect hotcold("append", lines(0, 9)).stdout == "appended 0-4\n"
  })
}

test "a disk that's completely full is recovered by dropping what's verified" with scenarios {
  with_store("--segment-size 2000 --keep-free 1000", () => {
    last = each(398, 399)  // The open segment has room, or has to be sealed first.
    _ = output_of("append", lines(0, last))
    _ = output_of("offload --all")
    set_free_space(0)
    _ = output_of("append", lines(last + 1, last + 1))
    expect output_of("read") == lines(0, last + 1)
  })
}

test "a record that's larger than the budget is refused" with scenarios {
  with_store("--budget 15", () => {
    expect output_of("append", "0123456789") == "appended 0-0\n"
    expect hotcold("append", "0123456789a")
      == refusal("record 1 would be larger than the whole local budget")
    expect local_segments() == [0]
  })
}

test "a line is refused once it has outgrown the budget, without waiting for its end"
    with scenarios {
  with_store("--budget 1K", () => {
    running = start_command(command_line("append"))
    running.type_text("ok\n{"x".repeat(2000)}")
    expect running.wait_for_exit(1m) == 1 and running.stdout() == "appended 0-0\n"
    expect running.stderr() == "hotcold: record 1 would be larger than the whole local budget\n"
  })
}

type Budget = Int where 10 <= it <= 120
type Length = Int where 0 <= it <= 130

test "a line is stored if it fits the latest budget, and is never waited for beyond it" (
  first_budget: Budget,
  budget: Budget,
  length: Length,
  is_ended: Bool,
) with scenarios {
  with_store("--budget {first_budget}", () => {
    running = start_command(command_line("append"))
    running.type_text("ok\n")
    scenarios.wait(2s)
    _ = output_of("set --budget {budget}")
    line = "x".repeat(length)
    running.type_text(line)
    if is_ended or length <= budget {
      running.type_text("\n")
      running.close_input()
    }

    if length + 5 <= budget {
      expect running.wait_for_exit(1m) == 0 and output_of("read") == "ok\n{line}\n"
    } else {
      expect running.wait_for_exit(1m) == 1 and running.stdout() == "appended 0-0\n"
      expect running.stderr() == "hotcold: record 1 would be larger than the whole local budget\n"
      expect output_of("read") == "ok\n"
    }
  })
}

test "a budget that's raised in the middle of a line applies to it" with scenarios {
  with_store("--budget 20", () => {
    running = start_command(command_line("append"))
    running.type_text("0123456789")
    scenarios.wait(2s)
    _ = output_of("set --budget 40")
    running.type_text("{"x".repeat(20)}\n")
    running.close_input()
    expect running.wait_for_exit(1m) == 0 and running.stdout() == "appended 0-0\n"
  })
}
