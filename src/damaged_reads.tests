// Damages stored bytes, and reads the records around them.
import server/scenarios { CommandResult, write_file }
import ./frames
import ./harness { files_in, first_segment, hotcold, lines, output_of, refusal, saved, with_store }

fn overwrite(path: Str, at: Size, bytes: [u8]) {
  var contents = saved(path)
  for i, byte in bytes { contents[at + i] = byte }
  write_file(path, contents)
}

fn zeros(count: Size) -> List<u8> { List.filled(count, u8(0)) }

test "an overwritten record hides no others, locally or in cold storage" with scenarios {
  with_store("--budget 70 --segment-size 55", () => {
    expect output_of("append", "login 177\nlogin 200\nlogout 128\n") == "appended 0-2\n"
    write_file(first_segment, "\tlogin 177RkX2XXXXXXXXXXXXXX\nlogout 128xjgG")
    expect output_of("append", "d\ne\nf\n") == "appended 3-4\nappended 5-5\n"
    expect output_of("read -n 0 2-5") == "0\tlogin 177\n2\tlogout 128\n3\td\n4\te\n5\tf\n"
    expect hotcold("read")
      == CommandResult { ..refusal("record 1 is damaged"), stdout: "login 177\n" }

    expect output_of("offload --all --accept-damage") == "verified 0-4\n"
    expect output_of("append", "logout 200\n") == "appended 6-6\n"
    expect hotcold("read -n 2-") == CommandResult {
      stdout: "2\tlogout 128\n3\td\n4\te\n5\tf\n6\tlogout 200\n",
      stderr: "cold storage: 1 request (0 failed), 55 bytes, cost 50055\n",
    }
  })
}

test "a zeroed disk block costs only the records in it" with scenarios {
  with_store("", () => {
    _ = output_of("append", lines(0, 1999))
    overwrite(first_segment, 4096, zeros(4096))
    _ = output_of("append", lines(2000, 2000))
    expect output_of("read 0-408 820-") == lines(0, 408) + lines(820, 2000)
    for number in [409, 600, 819] {
      expect hotcold("read {number}-") == refusal("record {number} is damaged")
    }
  })
}

test "a length that's damaged in cold storage doesn't hide the rest of its block" with scenarios {
  with_store("--budget 100", () => {
    _ = output_of("append", lines(0, 10))
    overwrite(files_in("cold")[0], 30, [99])
    expect hotcold("read 0-2 4-") == CommandResult {
      stdout: lines(0, 2) + lines(4, 10),
      stderr: "cold storage: 1 request (0 failed), 100 bytes, cost 50100\n",
    }
  })
}

test "a damaged length doesn't pass off part of a line as the next record" with scenarios {
  with_store("", () => {
    var line = copy "skip".bytes
    frames.put(edit line, 2, "fake")
    _ = scenarios.run_command("hot cold append", input: concat(["zero\n", line, "\ntwo\nthree\n"]))
    overwrite(first_segment, 9, [0])
    expect output_of("read 2-") == "two\nthree\n"
  })
}

test "a record that's damaged in cold storage is read from its local copy" with scenarios {
  with_store("", () => {
    _ = output_of("append", lines(0, 9))
    _ = output_of("seal")
    _ = output_of("offload --all")
    overwrite(first_segment, 23, "?")
    overwrite(files_in("cold")[0], 63, "?")
    expect output_of("read") == lines(0, 9)
  })
}
