// Recovers stores whose files are damaged, missing or doubled, or have gained or lost bytes, and
// goes on using them.
import random
import server/scenarios { CommandResult, remove_file, write_file }
import ./harness {
  copy_hot_to_twin, files_in, first_segment, flip_byte, history_sizes, hotcold, lines,
  local_segments, local_size, output_of, remove_folder, run_in, saved, segment_path, with_history,
  with_no_store, with_store,
}
import ./samples { Splices, are_whole, draw_lines, frames_of, spliced, stored }

fn recover_anew() -> Text {
  remove_file("hot/catalog")
  hotcold("recover {history_sizes}").stdout
}

test "a segment isn't dropped for a bundle that has lost one of its records" with scenarios {
  with_history(() => {
    bundle = files_in("cold")[2]
    harm = each(0..4)
    match harm {
      0 => flip_byte(bundle, 13)
      1 => flip_byte(bundle, 33)
      2 => write_file(bundle, saved(bundle)[..25])
      else => remove_file(bundle)
    }

    if each(true, false) { remove_file("hot/catalog") } else { remove_folder("hot/index") }
    _ = output_of("recover {history_sizes}")

    // The bundle that was cut short still has all of records 8-9, so their segment may go.
    (oldest, next) = if harm == 2 { (10, 18) } else { (8, 16) }
    expect hotcold("--fail-percent 100 append", lines(15, 19)).exit_code == 1
    expect local_segments()[0] == oldest

    _ = output_of("append", lines(next, 29))
    expect local_segments()[0] > 14 and output_of("read") == lines(0, 29)
  })
}

test "two copies that are damaged in different records lose neither, even once dropped"
    with scenarios {
  with_history(() => {
    flip_byte(files_in("cold")[2], 3)
    flip_byte(segment_path(8), 13)
    expect recover_anew() == "recovered 0-14\nnext record 15\n"
    _ = output_of("append", lines(15, 29))

    // Each comes from the bundle that has it intact, at the first try.
    expect hotcold("read 8-9").stderr.starts_with("cold storage: 2 requests")

    remove_folder("hot")
    _ = output_of("recover")
    expect output_of("read 0-14") == lines(0, 14)
  })
}

test "a lost record stops a read but not an upload, and comes back with its file" with scenarios {
  with_history(() => {
    (bundle, contents) = (files_in("cold")[0], saved(files_in("cold")[0]))
    if each(true, false) { remove_file(bundle) } else { write_file(bundle, "?".repeat(40)) }
    flip_byte(segment_path(12), 3)
    expect recover_anew()
      == "lost 0-3\nrecovered 4-11\nlost 12-12\nrecovered 13-14\nnext record 15\n"
    _ = output_of("append", lines(15, 29))
    result = hotcold("read 11-")
    expect result.stdout == lines(11, 11) and result.stderr.contains("record 12 is lost")
    expect result.stderr.starts_with("cold storage: 1 request ")  // None is spent on record 12.

    write_file(bundle, contents)
    expect output_of("recover") == "recovered 0-3\nnext record 30\n"
    expect output_of("read 0-11 13-") == lines(0, 11) + lines(13, 29)
  })
}

test "a loss that the catalog had is reported once, and the store goes on" with scenarios {
  with_history(() => {
    remove_file(segment_path(14))
    expect hotcold("recover") == CommandResult {
      exit_code: 3,
      stdout: "lost 14-14\nnext record 15\n",
      stderr: "cold storage: 1 request (0 failed), 0 bytes, cost 50000\n",
    }

    expect output_of("recover") == "next record 15\n"
    expect output_of("append", "a\n") == "appended 15-15\n"

    // A new loss isn't joined to the one that was reported.
    for first in [12, 15] { remove_file(segment_path(first)) }
    expect hotcold("recover").stdout == "lost 12-13\nlost 15-15\nnext record 16\n"
  })
}

test "a dead disk's records are one loss, however many of them the backup had" with scenarios {
  with_history(() => {
    backup = saved("hot/catalog")
    last = each(14, 15)
    _ = output_of("append", lines(15, last))
    count = saved("hot/count")
    remove_folder("hot")
    write_file("hot/catalog", backup)
    if last > 14 { write_file("hot/count", count) }

    result = hotcold("recover")
    expect result.stdout == "lost 12-{last}\nnext record {last + 1}\n" and result.exit_code == 3
  })
}

test "whatever survives keeps its numbers from being used again" with scenarios {
  with_history(() => {
    (count, index) = (saved("hot/count"), saved("hot/index/00000000000000008"))
    bundle = files_in("cold")[2]
    contents = saved(bundle)
    remove_folder("hot")
    remove_file(bundle)

    (path, kept, next) = each(
      ("hot/count", count, 15),
      ("hot/index/00000000000000008", index, 12),
      (segment_path(14), List<u8>(), 14),
      (bundle, List<u8>(), 9),
      (bundle, contents.map(byte => if byte == 'r' { 's' } else { byte }), 12),
    )

    write_file(path, kept)
    expect hotcold("recover").stdout == "recovered 0-7\nlost 8-{next - 1}\nnext record {next}\n"
    expect output_of("append", "a\n") == "appended {next}-{next}\n"
    expect output_of("recover") == "next record {next + 1}\n"
  })
}

test "a copy that went its own way is refused, and stops neither store" with scenarios {
  with_history(() => {
    copy_hot_to_twin()
    _ = output_of("append", lines(15, 15))
    expect run_in("twin", "append", lines(100, 119)).exit_code == 0

    result = hotcold("recover")
    expect result.exit_code == 1 and result.stdout == ""
    expect result.stderr.contains("record 15 differs") and result.stderr.contains(segment_path(14))
    expect output_of("append", lines(16, 16)) == "appended 16-16\n"
  })
}

test "segments that are tangled are recovered in two goes, as README.md says" with scenarios {
  with_store("", () => {
    _ = output_of("append", lines(0, 7))
    whole = saved(segment_path(0))
    write_file(segment_path(0), whole[..60])
    write_file(segment_path(4), whole[40..])
    flip_byte(segment_path(4), 13)
    expect hotcold("recover").stderr.contains("each has records that the other has lost")

    later = saved(segment_path(4))
    remove_file(segment_path(4))
    result = hotcold("recover")
    expect result.stdout == "lost 6-7\nnext record 8\n" and result.exit_code == 3
    for command in ["seal", "offload --all"] { _ = output_of(command) }
    remove_file(segment_path(0))
    write_file(segment_path(4), later)
    expect output_of("recover") == "recovered 6-7\nnext record 8\n"
    expect output_of("offload --all") == "verified 4-7\n" and output_of("read") == lines(0, 7)
  })
}

fn numbered(first: Int, end: Int) -> Text {
  List.filled_by(end - first, at => "line {first + at}\n").join("")
}

test "a missing block costs only the records in it" with scenarios {
  with_store("", () => {
    _ = output_of("append", numbered(0, 10_000))
    _ = output_of("seal")
    (is_cold, has_catalog) = (each(false, true), each(true, false))
    if is_cold { _ = output_of("trim 0") }
    if not has_catalog { remove_file("hot/catalog") }

    path = if is_cold { files_in("cold")[0] } else { first_segment }
    write_file(path, saved(path)[..4096] + saved(path)[8192..])
    (before, after) = if has_catalog {
      ("", "")
    } else {
      ("recovered 0-322\n", "recovered 639-9999\n")
    }

    expect hotcold("recover").stdout == "{before}lost 323-638\n{after}next record 10000\n"

    for command in ["status", "trim 0", "recover"] {
      _ = output_of(command)
      expect output_of("read 0-322 639-") == numbered(0, 323) + numbered(639, 10_000)
    }
  })
}

test "a stray block isn't taken for records that moved, if they'd be past the next file or the count"
    with scenarios {
  with_store("--segment-size 100", () => {
    _ = output_of("append", lines(0, 39))
    write_file(first_segment, stored(0, 7) + stored(33, 36))
    write_file(segment_path(30), stored(30, 37) + stored(50, 53))
    expect hotcold("recover").stdout == "lost 7-9\nlost 37-39\nnext record 40\n"
    expect output_of("read 0-6 10-36") == lines(0, 6) + lines(10, 36)
  })
}

test "a block that's missing, a copy that's put back and a longer line cost one store no more than they touched"
    with scenarios {
  with_no_store(() => {
    (sealed, open) = (segment_path(10), segment_path(13))
    good = "\u{8}view 4917FEb\nlogout 647tpjp\tlogin 688u1Cq"
    newest = "\u{8}view 928c26e\nlogout 922qe8R\tlogin 725oxV1"
    write_file(
      "cold/00000000000000aa/00000000000000000-1111111111111111",
      "\tlogin 177RkX2\u{8}view 236IhrG\nlogYy\u{8}view 566m4ZI\nlogout 4276uqG\tlogin 721CPz3",
    )
    write_file(sealed, good)
    write_file(open, newest)
    first = hotcold("recover")
    expect first.stdout == "recovered 0-1\nlost 2-6\nrecovered 7-15\nnext record 16\n"
      and first.exit_code == 3
    expect output_of("read -n 1 7-10")
      == "1\tview 236\n7\tview 566\n8\tlogout 427\n9\tlogin 721\n10\tview 491\n"

    write_file(sealed, good.replace("logout", "lXgout"))
    expect output_of("offload --all --accept-damage") == "verified 10-12\n"
    write_file(sealed, good)
    expect output_of("recover") == "next record 16\n"

    write_file(open, newest.replace("view", "viewed"))
    refused = hotcold("append", "after\n")
    expect refused.exit_code == 1 and refused.stdout == "" and refused.stderr.contains("recover")
    second = hotcold("recover")
    expect second.stdout == "lost 13-13\nnext record 16\n" and second.exit_code == 3
    expect output_of("trim 0") == "dropped 10-15\n"
    expect output_of("read -n 0-1 7-12 14-")
      == "0\tlogin 177\n1\tview 236\n7\tview 566\n8\tlogout 427\n9\tlogin 721\n"
        + "10\tview 491\n11\tlogout 647\n12\tlogin 688\n14\tlogout 922\n15\tlogin 725\n"
  })
}

type Harm = remove(file: u8) | flip(file: u8, record: u8) | cut(file: u8, at: u8)
type Harms = List<Harm> where it.size <= 5
type CatalogFate = kept | older | lost
type Count = Int where 1 <= it <= 22

fn stored_files() -> List<Text> { files_in("cold") + files_in("hot/segments") }

// Each line is in a frame of 10 bytes, at the place that its file's name gives it.
fn first_in(path: Str) -> Int {
  path.cut_last('/').1?.first_bytes(17).to_int() else panic("it's a segment or a bundle")
}

// Does the harm, and returns the records that still have an intact copy.
fn do_harm(harms: [Harm]) -> Set<Int> {
  paths = stored_files()
  written = paths.map(path => saved(path))
  var now = copy written
  for harm in harms {
    match harm {
      :remove(file) => now[Int(file) % now.size].clear()
      :flip(file, record) => {
        edit contents = now[Int(file) % now.size]
        if Int(record) % 4 * 10 + 3 < contents.size { contents[Int(record) % 4 * 10 + 3] = '?' }
      }
      :cut(file, at) => now[Int(file) % now.size].truncate(Int(at) % 40)
    }
  }

  var intact = Set<Int>()
  for file, path in paths {
    if now[file].is_empty() { remove_file(path) } else { write_file(path, now[file]) }
    for at in 0..now[file].size by 10 {
      if now[file].slice(at, at + 10) == written[file][at..at + 10] {
        intact.add(first_in(path) + at / 10)
      }
    }
  }

  intact
}

fn report_for(known: Int, next: Int, intact: Set<Int>) -> Text {
  fates = List.filled_by(next, number => {
    if not intact.has(number) { "lost" } else if number >= known { "recovered" } else { "" }
  })

  var text = "", first = 0
  for number, fate in fates {
    if fates.get(number + 1) != fate {
      if fate != "" { text.add("{fate} {first}-{number}\n") }
      first = number + 1
    }
  }

  text + "next record {next}\n"
}

fn expect_reads(next: Int, intact: Set<Int>) {
  numbers = intact.keys().sorted()
  if not numbers.is_empty() {
    expect output_of("read {numbers.map(number => "{number}").join(" ")}")
      == numbers.map(number => lines(number, number)).join("")
  }

  for number in 0..next {
    if not intact.has(number) {
      expect hotcold("read {number}").stderr.contains("{number} is lost")
    }
  }
}

test "recovery agrees with a plain list, whatever was harmed" (
  earlier: Count,
  later: Count,
  has_twin: Bool,
  harms: Harms,
  fate: CatalogFate,
  seed: u16,
) with scenarios {
  with_store(history_sizes, () => {
    _ = output_of("append", lines(0, earlier - 1))
    backup = saved("hot/catalog")
    count = earlier + later

    // A copy that's given the same records makes bundles that overlap the original's.
    if has_twin {
      copy_hot_to_twin()
      _ = run_in("twin", "set --segment-size 30 --bundle-size 30 --budget 30")
      _ = run_in("twin", "append", lines(earlier, count - 1))
    }

    _ = output_of("append", lines(earlier, count - 1))
    var intact = do_harm(harms), rng = random.new(seed)
    known = match fate {
      :kept => count
      :older => earlier
      :lost => 0
    }

    if fate is :older { write_file("hot/catalog", backup) }
    if fate is :lost { remove_file("hot/catalog") }

    // With its index, a bundle that the catalog has wouldn't be looked at.
    remove_folder("hot/index")
    faults = "--fail-percent 10 --corrupt-percent 20 --seed {rng.below(1_000_000)}"
    result = hotcold("{faults} recover {history_sizes}")
    expect result.stdout == report_for(known, count, intact)
    expect result.exit_code == if result.stdout.contains("lost") { 3 } else { 0 }
    expect_reads(count, intact)
    expect output_of("recover") == "next record {count}\n"

    // Every segment that was found is then dropped, and a second disk dies.
    _ = output_of("append", lines(count, count + 11))
    _ = output_of("seal")
    _ = output_of("offload --all")
    for number in count..count + 12 { intact.add(number) }
    expect local_size() <= 90 + 4 * harms.size
    expect_reads(0, intact)

    remove_folder("hot")
    expect hotcold("recover").stdout == report_for(0, count + 12, intact)
    expect_reads(0, intact)
  })
}

test "a recovered store can be trimmed to nothing, whatever was harmed" (
  count: Count,
  harms: Harms,
  keeps_catalog: Bool,
) with scenarios {
  with_store(history_sizes, () => {
    _ = output_of("append", lines(0, count - 1))
    intact = do_harm(harms)
    remove_folder("hot/index")
    if not keeps_catalog { remove_file("hot/catalog") }
    _ = hotcold("recover {history_sizes}")

    _ = output_of("trim 0")
    expect output_of("status").contains("0 B in 0 segments")

    // All that may stay is a file that was cut inside its first record.
    expect files_in("hot/segments").all(path => saved(path).size < 10)
    expect_reads(count, intact)
    expect output_of("append", "a\n") == "appended {count}-{count}\n"
  })
}

type Place = open | sealed | cold

test "bytes that are added or removed cost exactly the records that they touched" (
  splices: Splices,
  place: Place,
  has_catalog: Bool,
  block_size: u8,
  seed: u32,
) with scenarios {
  sizes = "--block-size {1 + Int(block_size)}"
  with_store(sizes, () => {
    var rng = random.new(seed)
    texts = draw_lines(16, edit rng)
    _ = output_of("append", texts[..12].map(line => "{line}\n").join(""))
    if place is not :open {
      _ = output_of(if place is :cold { "trim 0" } else { "seal" })
      _ = output_of("append", texts[12..].map(line => "{line}\n").join(""))
    }

    path = if place is :cold { files_in("cold")[0] } else { first_segment }
    damaged = spliced(saved(path), splices, edit rng)
    write_file(path, damaged)
    if not has_catalog { remove_file("hot/catalog") }

    // With its index and its size, a bundle that the catalog has wouldn't be looked at.
    remove_folder("hot/index")
    _ = hotcold("recover {sizes}")

    is_whole = are_whole(frames_of(0, texts), damaged)
    count = if place is :open { 12 } else { 16 }
    for command in ["status", "trim 0"] {
      _ = output_of(command)
      for number, line in texts[..count] {
        result = hotcold("read {number}")
        if number >= 12 or is_whole[number] {
          expect result.stdout == "{line}\n"
        } else {
          expect result.stdout == "" and result.stderr.contains("record {number} is lost")
        }
      }
    }
  })
}
