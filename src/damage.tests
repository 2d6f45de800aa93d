// A command that would cut, write to or upload a segment stops at damage that no recovery has told
// of. Most of these make a segment longer than the store left it, as an edit by hand does.
import server/scenarios { remove_file, write_file }
import ./frames
import ./harness {
  files_in, first_segment, flip_byte, history_sizes, hotcold, lines, output_of, saved, segment_path,
  with_history, with_store,
}

fn expect_refusal(command: Str) {
  before = saved(first_segment)
  result = hotcold(command, "ddd\n")
  expect result.exit_code == 1 and result.stdout == "" and result.stderr.contains("run `recover`")
  expect saved(first_segment) == before
}

test "a line that's made longer stops what would cut another, until a recovery" with scenarios {
  with_store("", () => {
    _ = output_of("append", "aaa\nbbb\nccc\n")
    (command, is_sealed) = each(
      ("append", false),
      ("seal", false),
      ("trim 24", false),
      ("trim 0", each(false, true)),
      ("offload --all", true),
      ("offload --all --accept-damage", true),
    )

    if is_sealed { _ = output_of("seal") }
    write_file(first_segment, saved(first_segment).replace("aaa", "aaaaa"))
    expect_refusal(command)

    expect hotcold("recover").stdout == "lost 0-0\nnext record 3\n"
    _ = output_of(command, "ddd\n")
    _ = output_of("trim 0")
    expect output_of("read 1-2") == "bbb\nccc\n"
  })
}

test "so it does if its upload had begun, and trim still drops the segments before it"
    with scenarios {
  with_store("--segment-size 20", () => {
    _ = output_of("append", lines(0, 4))
    if each(false, true) { _ = hotcold("--fail-percent 100 offload --all") }
    second = segment_path(2)
    write_file(second, saved(second).replace("r0002", "edited"))

    (command, printed) = each(("offload --all --accept-damage", ""), ("trim 0", "dropped 0-1\n"))
    result = hotcold(command)
    expect result.exit_code == 1 and result.stdout == printed
    expect result.stderr.ends_with(
      "record 2 is damaged, and longer than the store left it; run `recover`\n"
    )
    expect hotcold("recover").stdout == "lost 2-2\nnext record 5\n"
    _ = output_of("trim 0")
    expect output_of("read 0-1 3-") == lines(0, 1) + lines(3, 4)
  })
}

test "a crash's leftovers after damage are only cut once a recovery has told of that"
    with scenarios {
  with_store("", () => {
    _ = output_of("append", "aaa\nbbb\nccc\n")
    write_file(first_segment, concat([
      saved(first_segment).replace("aaa", each("a", "aXa", "aaaaa")),
      "\u{9}torn",
    ]))
    expect_refusal("append")
    expect hotcold("recover").stdout == "lost 0-0\nnext record 3\n"
    expect output_of("append", "ddd\n") == "appended 3-3\n"
    expect output_of("read 1-") == "bbb\nccc\nddd\n"
  })
}

test "damage that comes after a recovery still stops uploads" with scenarios {
  with_history(() => {
    flip_byte(segment_path(12), 3)
    remove_file("hot/catalog")
    _ = hotcold("recover {history_sizes}")
    flip_byte(segment_path(12), 13)
    expect hotcold("offload --all").stderr.contains("that starts at record 12 is damaged")
  })
}

type Few = Int where 0 <= it <= 12
type Command = append | seal | trim(size: u8) | offload | failed_offload | recover

// Some bytes of a segment are replaced by others, or are added at its end, and a command runs.
data Step { file: u8, position: u8, removed: Few, added: Few, command: Command }

type Steps = List<Step> where 1 <= it.size <= 6

fn edit_segment(step: Step) {
  paths = files_in("hot/segments")
  if paths.is_empty() { return }
  path = paths[paths.size - 1 - Int(step.file) % paths.size]
  was = saved(path)
  at = min(Int(step.position) % 40, was.size)
  write_file(path, concat([
    was[..at],
    "?".repeat(step.added),
    was[min(at + step.removed / 2, was.size)..],
  ]))
}

// Those of the first eight records that some segment or bundle has whole, wherever in it they are.
fn whole_records() -> List<Size> {
  paths = files_in("hot/segments") + files_in("cold").filter(path => not path.contains(".parts"))
  files = paths.map(path => saved(path))
  List.filled_by(8, number => Size(number)).filter(number => {
    var frame = List<u8>()
    frames.put(edit frame, number, lines(number, number).trim())
    files.any(file => file.contains(frame))
  })
}

test "no command destroys a record that edits have spared, and all work after a recovery" (
  steps: Steps,
) with scenarios {
  with_store("--segment-size 30 --bundle-size 60 --part-size 25 --budget 100", () => {
    _ = output_of("append", lines(0, 7))
    for step in steps {
      edit_segment(step)
      spared = whole_records()
      _ = hotcold(
        match step.command {
          :append => "append"
          :seal => "seal"
          :trim(size) => "trim {size % 100}"
          :offload => "offload --all --accept-damage"
          :failed_offload => "--fail-percent 100 offload --all --accept-damage"
          :recover => "recover"
        },
        "later\n",
      )

      expect Set.of(whole_records()).has_all(Set.of(spared))
    }

    spared = whole_records()
    expect hotcold("recover").exit_code is 0 | 3
    for command in ["append", "seal", "offload --all", "trim 0"] {
      _ = output_of(command, "last\n")
    }

    for number in spared { expect output_of("read {number}") == lines(number, number) }
  })
}
