// Puts a good copy of a damaged segment back. Once `recover` has seen it, its records are safe.
import server/scenarios { read_file_bytes, write_file }
import ./harness { command_line, first_segment, flip_byte, hotcold, output_of, with_store }

fn saved(path: Str) -> List<u8> { read_file_bytes(path) else panic("the test made it") }

// Seals three records, damages the second, and returns the segment as it was.
fn damage_one_of_three() -> List<u8> {
  _ = output_of("append", "aaa\nbbb\nccc\n")
  _ = output_of("seal")
  good = saved(first_segment)
  flip_byte(first_segment, 10)
  good
}

fn kill_after(delay: Duration, arguments: Str) {
  _running = scenarios.start_command(command_line("--latency 1s {arguments}"))
  scenarios.wait(delay)
  scenarios.kill()
}

test "a record that was recovered outlives an unfinished upload of its damage" with scenarios {
  with_store("", () => {
    good = damage_one_of_three()
    expect hotcold("recover").stdout == "lost 1-1\nnext record 3\n"
    kill_after(each(1500ms, 2500ms), "offload --all")
    write_file(first_segment, good)
    expect output_of("recover") == "recovered 1-1\nnext record 3\n"
    expect output_of("trim 0") == "dropped 0-2\n" and output_of("read") == "aaa\nbbb\nccc\n"
  })
}

test "a record that's put back outlives the damage that was accepted" with scenarios {
  with_store("", () => {
    good = damage_one_of_three()
    _ = output_of("offload --all --accept-damage")
    write_file(first_segment, good)
    expect output_of("recover") == "next record 3\n"
    expect output_of("trim 0") == "dropped 0-2\n" and output_of("read") == "aaa\nbbb\nccc\n"
  })
}

test "damage that was accepted is reported as a loss, once" with scenarios {
  with_store("", () => {
    _ = damage_one_of_three()
    _ = output_of("offload --all --accept-damage")
    if each(false, true) { _ = output_of("trim 0") }
    result = hotcold("recover")
    expect result.stdout == "lost 1-1\nnext record 3\n" and result.exit_code == 3
    expect output_of("recover") == "next record 3\n"
  })
}
