import server/scenarios { CommandResult, remove_file, start_command, wait, write_file }
import ./harness {
  command_line, copy_hot_to_twin, files_in, first_segment, flip_byte, hotcold, lines,
  local_segments, output_of, refusal, with_store,
}

test "records are numbered in order, and acknowledged a segment at a time" with scenarios {
  with_store("--segment-size 30", () => {
    expect output_of("append", lines(0, 3)) == "appended 0-2\nappended 3-3\n"
    expect output_of("append", "") == ""
    expect output_of("append", lines(4, 6)) == "appended 4-5\nappended 6-6\n"
    expect output_of("seal") == ""
    expect output_of("append", lines(7, 9)) == "appended 7-9\n"
    expect output_of("append", "{"x".repeat(99)}\ny") == "appended 10-10\nappended 11-11\n"
  })
}

test "a slow writer's lines are stored as they come, and don't hold up others" with scenarios {
  with_store("", () => {
    slow = start_command(command_line("append"))
    slow.type_text("one\ntw")
    wait(2s)
    expect slow.stdout() == "appended 0-0\n"
    expect output_of("append", "other\n") == "appended 1-1\n"

    slow.type_text("o\n")
    slow.close_input()
    expect slow.wait_for_exit(2s) == 0
    expect slow.stdout() == "appended 0-0\nappended 2-2\n"
  })
}

test "a store is never made over another, even one that has lost its catalog" with scenarios {
  with_store("", () => {
    _ = output_of("append", "a\n")
    expect hotcold("init") == refusal("there's a store in that folder already")
    write_file("hot/catalog", "nonsense")
    expect hotcold("seal")
      == refusal("the catalog is damaged, or a later version wrote it; `recover` rebuilds it")
    remove_file("hot/catalog")
    expect hotcold("seal") == refusal(
      "there's no store in that folder; `init` makes one, and `recover` rebuilds a lost catalog"
    )
    expect hotcold("init") == refusal(
      "there's a store in that folder already, with no sound catalog; `recover` rebuilds it"
    )
    expect hotcold("init --segment-size 0").exit_code == 2
  })
}

test "an open segment that was cut short takes no more records" with scenarios {
  with_store("", () => {
    _ = output_of("append", lines(0, 1))
    write_file(first_segment, "short")
    expect hotcold("append", "a\n")
      == refusal("the local segment that starts at record 0 is damaged")
    _ = output_of("seal")
    expect output_of("append", "a\n") == "appended 2-2\n"
  })
}

test "ranges are read once each and in order, however they're given" with scenarios {
  with_store("--segment-size 30", () => {
    expect output_of("read") == ""
    _ = output_of("append", lines(0, 9))
    expect output_of("read") == lines(0, 9)
    expect output_of("read 8- 2-4 3 1-2") == lines(1, 4) + lines(8, 9)
    expect output_of("read -n 7") == "7\tr0007\n"
    expect output_of("read 10-") == ""
    expect hotcold("read 9-10") == refusal("there's no record 10 yet")
    expect hotcold("read 11-") == refusal("there's no record 11 yet")
    for range in ["5-4", "x", "1-2-3", "99999999999999999999"] {
      expect hotcold("read {range}").exit_code == 2
    }
  })
}

test "a record keeps every byte of its line" with scenarios {
  with_store("", () => {
    _ = output_of("append", "\u{feff}a\r\n\n\tb")
    expect output_of("read") == "\u{feff}a\r\n\n\tb\n"
  })
}

test "a read stops at a damaged record, and the others can still be read" with scenarios {
  with_store("", () => {
    _ = output_of("append", lines(0, 3))
    flip_byte(first_segment, 23)
    expect hotcold("read")
      == CommandResult { ..refusal("record 2 is damaged"), stdout: lines(0, 1) }
    expect output_of("read 3") == lines(3, 3)
  })
}

test "offload uploads full bundles, or all of them, and prints the bill" with scenarios {
  with_store("--segment-size 20 --bundle-size 40 --request-price 1000 --byte-price 2", () => {
    _ = output_of("append", lines(0, 10))
    expect output_of("offload") == "verified 0-3\nverified 4-7\n"
    expect hotcold("offload --all") == CommandResult {
      stdout: "verified 8-9\n",
      stderr: "cold storage: 4 requests (0 failed), 40 bytes, cost 4080\n",
    }

    expect hotcold("offload --all") == CommandResult {}
    expect files_in("cold").size == 3
  })
}

test "nothing is uploaded to the wrong cold folder" with scenarios {
  with_store("--segment-size 10", () => {
    _ = output_of("append", lines(0, 1))
    result = scenarios.run_command("hot elsewhere offload --all")
    expect result.exit_code == 1 and result.stderr.contains("the cold folder isn't the one")
    expect files_in("elsewhere").is_empty()
  })
}

test "status shows every stage" with scenarios {
  with_store("--segment-size 20 --bundle-size 40 --part-size 15 --budget 90", () => {
    _ = output_of("append", lines(0, 10))
    expect hotcold("--fail-percent 100 offload").exit_code == 1
    expect output_of("status") == """
      records    11
      dropped    0-1, in cold storage only
      verified   2-3, in both places
      uploading  4-7, 0 of 3 parts sent
      sealed     8-9, local only
      open       10-10, local only
      local      90 B in 5 segments
      cold       40 B in 1 bundle
      space      budget 90 B, keep free 16.0 MiB
      sizes      segment 20 B, bundle 40 B, part 15 B, block 16.0 KiB
      prices     50000 a request, 1 a byte

      """
  })
}

test "a new budget and new prices apply from the next command" with scenarios {
  with_store("--block-size 1", () => {
    _ = output_of("append", lines(0, 9))
    _ = output_of("set --budget 20")
    _ = output_of("append", lines(10, 10))
    expect local_segments() == [10]
    expect hotcold("read 1 4").stderr
      == "cold storage: 1 request (0 failed), 40 bytes, cost 50040\n"

    _ = output_of("set --request-price 20")
    expect hotcold("read 1 4").stderr == "cold storage: 2 requests (0 failed), 20 bytes, cost 60\n"
  })
}

test "a copy of a store can't overwrite the original's bundles" with scenarios {
  with_store("--budget 20", () => {
    copy_hot_to_twin()
    _ = output_of("append", lines(0, 4))
    expect scenarios.run_command("twin cold append", input: lines(10, 14)).exit_code == 0
    expect output_of("read") == lines(0, 4)
  })
}

test "a copy's bad upload of the same records leaves the original's bundle alone" with scenarios {
  with_store("--budget 20", () => {
    _ = output_of("append", lines(0, 1))
    _ = output_of("seal")
    copy_hot_to_twin()

    _ = output_of("append", lines(2, 2))
    expect local_segments() == [2]
    upload = scenarios.run_command("twin cold --corrupt-percent 100 --seed 1 offload --all")
    expect upload.stderr.contains("keeps arriving damaged")
    expect output_of("read") == lines(0, 2)
  })
}

test "a damaged upload isn't verified because the same bit flips on its way back" with scenarios {
  with_store("--budget 10", () => {
    _ = output_of("append", "a\n")
    _ = hotcold("--corrupt-percent 100 --seed 2 append", "b\n")
    expect output_of("read 0") == "a\n"
  })
}

test "a copy that was made during an upload can't damage the original's bundle" with scenarios {
  with_store("--budget 20", () => {
    _ = output_of("append", lines(0, 1))
    _ = output_of("seal")
    expect hotcold("--fail-percent 100 offload --all").exit_code == 1
    copy_hot_to_twin()

    _ = output_of("append", lines(2, 2))
    expect local_segments() == [2]
    _ = scenarios.run_command("twin cold --corrupt-percent 100 --seed 1 offload --all")
    expect output_of("read") == lines(0, 2)
  })
}

test "a plain offload, a seal and new settings leave records at three stages, all readable"
    with scenarios {
  with_store("--segment-size 20 --bundle-size 40 --block-size 1", () => {
    expect output_of("append", List.filled_by(7, number => "job {number}\n").join(""))
      == "appended 0-1\nappended 2-3\nappended 4-5\nappended 6-6\n"
    expect hotcold("offload") == CommandResult {
      stdout: "verified 0-3\n",
      stderr: "cold storage: 4 requests (0 failed), 80 bytes, cost 200080\n",
    }

    expect hotcold("seal") == CommandResult {}
    expect hotcold("set --budget 50 --request-price 20") == CommandResult {}
    expect output_of("append", "job 7\n") == "appended 7-7\n"
    expect output_of("status") == """
      records    8
      dropped    0-3, in cold storage only
      sealed     4-6, local only
      open       7-7, local only
      local      40 B in 3 segments
      cold       40 B in 1 bundle
      space      budget 50 B, keep free 16.0 MiB
      sizes      segment 20 B, bundle 40 B, part 8.0 MiB, block 1 B
      prices     20 a request, 1 a byte

      """

    // The gap between records 0 and 3 costs exactly as much as a request, so it isn't fetched.
    expect hotcold("read -n 7 3 0") == CommandResult {
      stdout: "0\tjob 0\n3\tjob 3\n7\tjob 7\n",
      stderr: "cold storage: 2 requests (0 failed), 20 bytes, cost 60\n",
    }
  })
}
