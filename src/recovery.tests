import server/scenarios { CommandResult, read_file_bytes, remove_file, write_file }
import ./harness {
  damage_one_of_three, files_in, first_segment, flip_byte, history_sizes, hotcold, kill_after,
  lines, local_size, output_of, refusal, remove_folder, saved, segment_path, with_history,
  with_no_store, with_store,
}

const aa = "cold/00000000000000aa"
const bb = "cold/00000000000000bb"

test "overlapping bundles count once, and parts not at all" with scenarios {
  with_no_store(() => {
    write_file("{aa}/00000000000000000-1111111111111111", "\tlogin 177RkX2")
    write_file("{aa}/00000000000000000-2222222222222222", "\tlogin 177RkX2\u{8}view 101HdqM")
    write_file("{aa}/00000000000000002-3333333333333333", "\nlogout 128xjgG")
    write_file("{aa}/00000000000000003-4444444444444444.parts/0", "\tlogin 227k6se")
    expect hotcold("recover") == CommandResult {
      stdout: "recovered 0-2\nnext record 3\n",
      stderr: "cold storage: 6 requests (0 failed), 70 bytes, cost 300070\n",
    }

    expect output_of("append", "after\n") == "appended 3-3\n"
    write_file("hot/catalog", "not a catalog")
    expect output_of("recover --budget 1M") == "recovered 0-3\nnext record 4\n"
    expect output_of("read -n") == "0\tlogin 177\n1\tview 101\n2\tlogout 128\n3\tafter\n"
  })
}

test "a gap is lost, and a torn record isn't" with scenarios {
  with_no_store(() => {
    write_file("{aa}/00000000000000000-1111111111111111", "\tlogin 177RkX2\u{8}view 101HdqM")
    write_file(segment_path(4), "\u{8}view 411NkDQ\nlogout 190GWRH\tlog")
    result = hotcold("recover")
    expect result.stdout == "recovered 0-1\nlost 2-3\nrecovered 4-5\nnext record 6\n"
    expect result.exit_code == 3
    expect output_of("read -n 1 4-") == "1\tview 101\n4\tview 411\n5\tlogout 190\n"
    expect hotcold("read 3-")
      == refusal("record 3 is lost, as it was missing or damaged when the store was recovered")
    expect output_of("recover") == "next record 6\n"
  })
}

fn expect_refusal(arguments: Str, message: Str) {
  before = catalog_and_segments()
  result = hotcold(arguments)
  expect result.exit_code == 1 and result.stdout == "" and result.stderr.ends_with("{message}\n")
  expect catalog_and_segments() == before
}

fn catalog_and_segments() -> List<(Text, List<u8>?)> {
  (["hot/catalog"] + files_in("hot/segments")).map(path => (copy path, read_file_bytes(path)))
}

test "it refuses to guess between stores, or between two copies of a record" with scenarios {
  with_no_store(() => {
    expect_refusal("recover", "there's no store in the cold folder")
    (one, other) =
      ("{bb}/00000000000000000-5555555555555555", "{bb}/00000000000000000-6666666666666666")
    write_file(
      "{aa}/00000000000000000-1111111111111111",
      "\tlogin 177RkX2\u{8}view 101HdqM\nlogout 128xjgG",
    )
    write_file(one, "\tlogin 177RkX2\u{8}view 101HdqM")
    write_file(other, "\tlogin 177RkX2\u{8}edit 760eEXA")
    expect_refusal("recover", "--store: 00000000000000aa (42 B), 00000000000000bb (54 B)")
    expect_refusal("recover --store cc", "store cc isn't in the cold folder")
    expect files_in("hot").is_empty()

    chosen = "recover --store 00000000000000bb"
    expect_refusal(chosen, "record 1 differs between {one} and {other}; set one of them aside")
    remove_file(one)
    expect output_of(chosen) == "recovered 0-1\nnext record 2\n"
    expect output_of("read 1") == "edit 760\n"
    expect_refusal("recover --store 00000000000000aa", "which --store doesn't name")

    remove_folder("cold/00000000000000bb")
    expect_refusal("recover", "store 00000000000000bb isn't in the cold folder")
    expect output_of("append", "a\n") == "appended 2-2\n"
  })
}

test "a healthy store is listed, and stays as it was" with scenarios {
  with_history(() => {
    if each(false, true) { _ = hotcold("--fail-percent 100 offload --all") }
    (before, files) = (catalog_and_segments(), files_in("hot"))
    expect hotcold("recover") == CommandResult {
      stdout: "next record 15\n",
      stderr: "cold storage: 1 request (0 failed), 0 bytes, cost 50000\n",
    }

    expect catalog_and_segments() == before and files_in("hot") == files
  })
}

test "a lost catalog comes back as it was, and only a lost index is fetched for" with scenarios {
  with_history(() => {
    (before, bill) = (catalog_and_segments(), hotcold("read 1").stderr)
    remove_file("hot/catalog")
    expect output_of("recover {history_sizes}") == "recovered 0-14\nnext record 15\n"
    expect catalog_and_segments() == before

    remove_file("hot/index/00000000000000000")
    expect hotcold("recover").stderr.contains("2 requests (0 failed), 40 bytes")
    expect hotcold("read 1").stderr == bill
  })
}

test "after the disk dies, the log goes on from its bundles with the given settings"
    with scenarios {
  with_history(() => {
    cold_files = files_in("cold")
    remove_folder("hot")
    expect hotcold("recover --block-size 20 --request-price 7") == CommandResult {
      stdout: "recovered 0-11\nnext record 12\n",
      stderr: "cold storage: 5 requests (0 failed), 120 bytes, cost 155\n",
    }

    expect files_in("cold") == cold_files and files_in("hot").size == 5
    expect hotcold("read 5").stderr == "cold storage: 1 request (0 failed), 20 bytes, cost 27\n"
    _ = output_of("append", lines(12, 13))
    expect output_of("read") == lines(0, 13) and output_of("status").contains("budget 1.0 GiB")
  })
}

test "an old catalog gains the newer records, and keeps its settings" with scenarios {
  with_history(() => {
    backup = saved("hot/catalog")
    _ = output_of("append", lines(15, 24))
    write_file("hot/catalog", backup)
    if each(false, true) { remove_file("hot/count") }
    expect hotcold("recover") == CommandResult {
      stdout: "recovered 15-24\nnext record 25\n",
      stderr: "cold storage: 2 requests (0 failed), 40 bytes, cost 100040\n",
    }

    _ = output_of("append", lines(25, 34))
    expect output_of("read") == lines(0, 34) and local_size() <= 90
  })
}

test "an upload goes on unless its index has gone, or its segments aren't next as they were"
    with scenarios {
  with_history(() => {
    _ = hotcold("--fail-percent 100 offload --all")
    change = each(0..4)
    match change {
      0 => {}
      1 => remove_file("hot/index/00000000000000012")
      2 => remove_file(segment_path(12))
      else => remove_file(files_in("cold")[2])
    }

    _ = hotcold("recover")
    expect output_of("status").contains("uploading  12-13") == (change == 0)
  })
}

test "a record that was recovered outlives an unfinished upload of its damage" with scenarios {
  with_store("", () => {
    good = damage_one_of_three()
    expect hotcold("recover").stdout == "lost 1-1\nnext record 3\n"
    kill_after(each(1500ms, 2500ms), "offload --all")
    write_file(first_segment, good)
    expect output_of("recover") == "recovered 1-1\nnext record 3\n"
    expect output_of("trim 0") == "dropped 0-2\n" and output_of("read") == "aaa\nbbb\nccc\n"
  })
}

test "an upload goes on after a recovery if its segment is no better than it was" with scenarios {
  with_store("", () => {
    good = damage_one_of_three()
    was_intact = each(true, false)
    if was_intact { write_file(first_segment, good) }
    kill_after(1500ms, "offload --all --accept-damage")
    if was_intact { flip_byte(first_segment, 10) }

    expect hotcold("recover").stdout == "lost 1-1\nnext record 3\n"
    expect output_of("status").contains("1 of 1 part sent")
    _ = output_of("trim 0")
    expect output_of("recover")
      == "{if was_intact { "recovered 1-1\n" } else { "" }}next record 3\n"
  })
}
