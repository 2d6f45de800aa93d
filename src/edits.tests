// Makes a segment longer than the store left it, as an edit by hand does.
import server/scenarios { read_file_bytes, write_file }
import ./harness { first_segment, hotcold, output_of, with_store }

fn saved(path: Str) -> List<u8> { read_file_bytes(path) else panic("the test made it") }

fn expect_refusal(command: Str) {
  before = saved(first_segment)
  result = hotcold(command, "ddd\n")
  expect result.exit_code == 1 and result.stdout == "" and result.stderr.contains("run `recover`")
  expect saved(first_segment) == before
}

test "a line that's made longer stops what would cut another, until a recovery" with scenarios {
  with_store("", () => {
    _ = output_of("append", "aaa\nbbb\nccc\n")
    (command, is_sealed) = each(
      ("append", false),
      ("seal", false),
      ("trim 24", false),
      ("trim 0", each(false, true)),
      ("offload --all", true),
      ("offload --all --accept-damage", true),
    )

    if is_sealed { _ = output_of("seal") }
    write_file(first_segment, saved(first_segment).replace("aaa", "aaaaa"))
    expect_refusal(command)

    expect hotcold("recover").stdout == "lost 0-0\nnext record 3\n"
    _ = output_of(command, "ddd\n")
    _ = output_of("trim 0")
    expect output_of("read 1-2") == "bbb\nccc\n"
  })
}
