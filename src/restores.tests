// Puts a store back from a backup of its catalog.
import io
import server/scenarios { main_host, power_loss, remove_file, write_file }
import ./harness {
  command_line, first_segment, flip_byte, hotcold, lines, output_of, refusal, remove_folder, saved,
  segment_path, with_store,
}

test "an append under an old catalog doesn't cut off the records that came later" with scenarios {
  with_store("--segment-size 30", () => {
    _ = output_of("append", lines(0, 0))
    backup = saved("hot/catalog")
    _ = output_of("append", lines(1, 4))
    write_file("hot/catalog", backup)
    expect hotcold("append", "new\n")
      == refusal("the catalog is older than the segment that starts at record 3; run `recover`")
    expect output_of("read") == lines(0, 0)
  })
}

test "an old catalog is refused even if no segment was begun since" with scenarios {
  with_store("", () => {
    _ = output_of("append", lines(0, 9))
    backup = saved("hot/catalog")
    _ = output_of("append", lines(10, 19))
    latest = saved("hot/catalog")

    write_file("hot/catalog", backup)
    for command in ["append", "seal", "offload --all", "set --budget 1M"] {
      expect hotcold(command, "x\n")
        == refusal("the catalog is older than the log, which has had 20 records; run `recover`")
    }

    expect output_of("read") == lines(0, 9) and output_of("status").starts_with("records    10\n")
    write_file("hot/catalog", latest)
    expect output_of("read") == lines(0, 19)
  })
}

test "no command destroys records that an old catalog doesn't know of" with scenarios {
  with_store("--segment-size 20 --bundle-size 40 --budget 50", () => {
    backed_up = each(0..=8)
    _ = output_of("append", lines(0, backed_up - 1))
    if each(false, true) { _ = output_of("seal") }
    backup = saved("hot/catalog")

    // The log may stay in its segment, go on into another, or drop all that the backup knows of.
    last = backed_up + each(0, 2, 9)
    _ = output_of("append", lines(backed_up, last))
    latest = saved("hot/catalog")
    before = output_of("read")

    write_file("hot/catalog", backup)
    command = each("append", "seal", "offload --all --accept-damage", "set --budget 10", "read")
    result = hotcold(command, lines(100, 104))
    if command != "read" {
      expect result.exit_code == 1 and result.stderr.contains("the catalog is older")
    }

    write_file("hot/catalog", latest)
    after = hotcold("read")
    expect after.stdout == before and before == lines(0, last)
    expect not after.stderr.contains("damaged")
  })
}

test "no crash hides from an old catalog what was acknowledged, or stops the store" with scenarios {
  with_store("", () => {
    _ = output_of("append", lines(0, 0))
    backup = saved("hot/catalog")
    result = simulate(() => hotcold("append", lines(1, 2)))
    if each(false, true) { power_loss() }
    latest = saved("hot/catalog")

    if result.stdout != "" {
      write_file("hot/catalog", backup)
      expect hotcold("seal").stderr.contains("the catalog is older")
      write_file("hot/catalog", latest)
      expect output_of("read") == lines(0, 2)
    }

    count = output_of("read").count("\n")
    _ = output_of("append", lines(count, 4))
    expect output_of("read") == lines(0, 4)
  })
}

test "an append that's already running stops when an old catalog is put back" with scenarios {
  with_store("--segment-size {each(20, 999)}", () => {
    _ = output_of("append", lines(0, 0))
    backup = saved("hot/catalog")
    running = scenarios.start_command(command_line("append"))
    running.type_text(lines(1, 4))
    scenarios.wait(2s)
    latest = saved("hot/catalog")

    write_file("hot/catalog", backup)
    running.type_text("x\n")
    running.close_input()
    expect running.wait_for_exit(1m) == 1 and running.stderr().contains("the catalog is older")
    write_file("hot/catalog", latest)
    expect output_of("read") == lines(0, 4)
  })
}

test "the newer records can be given up, as README.md says" with scenarios {
  with_store("--segment-size 30", () => {
    _ = output_of("append", lines(0, 0))
    backup = saved("hot/catalog")
    _ = output_of("append", lines(100, 103))
    write_file("hot/catalog", backup)

    remove_file(segment_path(3))
    expect hotcold("seal").stderr.contains("the catalog is older")
    remove_file("hot/count")
    _ = output_of("append", lines(1, 2))
    expect output_of("read") == lines(0, 2)
  })
}

test "a store whose count is missing or damaged goes on, and makes it again" with scenarios {
  with_store("", () => {
    backup = saved("hot/catalog")
    _ = output_of("append", lines(0, 1))
    if each(true, false) { remove_file("hot/count") } else { flip_byte("hot/count", 3) }
    _ = output_of(each("seal", "set --budget 1M"))
    write_file("hot/catalog", backup)
    expect hotcold("seal")
      == refusal("the catalog is older than the log, which has had 2 records; run `recover`")
  })
}

test "a new store doesn't inherit a count" with scenarios {
  with_store("", () => {
    _ = output_of("append", lines(0, 1))
    for path in ["hot/catalog", first_segment] { remove_file(path) }
    _ = output_of("init")
    expect output_of("append", "a\n") == "appended 0-0\n"
  })
}

test "a store goes on from its catalog alone, as on a new disk" with scenarios {
  with_store("--budget 20", () => {
    _ = output_of("append", lines(0, 1))
    _ = output_of("seal")
    _ = output_of("offload --all")
    backup = saved("hot/catalog")
    remove_folder("hot")
    write_file("hot/catalog", backup)

    _ = output_of("append", lines(2, 6))
    expect output_of("read") == lines(0, 6)
  })
}

test "every command works after the loss of anything that cold storage also has" with scenarios {
  with_store("--segment-size 20 --budget 40", () => {
    _ = output_of("append", lines(0, 5))
    _ = output_of("seal")
    _ = output_of("offload --all")
    for name in ["index", "segments"] {
      main_host().run_function(() => match each(0..3) {
        0 => {}
        1 => for file in io.list_names("hot/{name}") { io.remove("hot/{name}/{file}") }
        else => io.remove_tree("hot/{name}")
      })
    }

    _ = output_of(each("append", "seal", "offload --all", "set --budget 30", "status", "read"))
    _ = output_of("append", lines(6, 12))
    expect output_of("read") == lines(0, 12)
  })
}

test "nothing is changed while a recovery is unfinished, even by a running append" with scenarios {
  with_store("", () => {
    running = scenarios.start_command(command_line("append"))
    running.type_text(lines(0, 0))
    scenarios.wait(2s)
    main_host().run_function(() => io.make_folders("hot/recovery"))

    unfinished =
      refusal("a recovery is unfinished, so the catalog may be older than the log; run `recover`")
    running.type_text("x\n")
    expect running.wait_for_exit(1m) == 1 and running.stderr() == unfinished.stderr
    for command in ["append", "seal", "offload --all", "set --budget 1M"] {
      expect hotcold(command, "x\n") == unfinished
    }

    expect output_of("read") == lines(0, 0)
    for path in ["hot/catalog", first_segment] { remove_file(path) }
    expect hotcold("init") == unfinished
  })
}
