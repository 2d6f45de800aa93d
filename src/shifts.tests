// Removes bytes from a file or adds some, so that the records after them move.
import server/scenarios { read_file_bytes, remove_file, write_file }
import ./harness { files_in, first_segment, hotcold, output_of, with_store }

fn saved(path: Str) -> List<u8> { read_file_bytes(path) else panic("the test made it") }

fn numbered(first: Int, end: Int) -> Text {
  List.filled_by(end - first, at => "line {first + at}\n").join("")
}

test "a missing block costs only the records in it" with scenarios {
  with_store("", () => {
    _ = output_of("append", numbered(0, 10_000))
    _ = output_of("seal")
    (is_cold, has_catalog) = (each(false, true), each(true, false))
    if is_cold { _ = output_of("trim 0") }
    if not has_catalog { remove_file("hot/catalog") }

    path = if is_cold { files_in("cold")[0] } else { first_segment }
    write_file(path, saved(path)[..4096] + saved(path)[8192..])
    expect hotcold("recover").stdout
      == if has_catalog {
        "lost 323-638\nnext record 10000\n"
      } else {
        "recovered 0-322\nlost 323-638\nrecovered 639-9999\nnext record 10000\n"
      }

    for command in ["status", "trim 0", "recover"] {
      _ = output_of(command)
      expect output_of("read 0-322 639-") == numbered(0, 323) + numbered(639, 10_000)
    }
  })
}
