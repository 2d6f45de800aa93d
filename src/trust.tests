// A bundle that may be damaged isn't trusted, so a good copy that `recover` has seen is never
// dropped for it.
import codec
import server/scenarios { read_file_bytes, write_file }
import ./harness {
  bytes_billed, damage_one_of_three, first_segment, hotcold, kill_after, lines, output_of,
  segment_path, with_no_store, with_store,
}

test "a record that's put back outlives the damage that was accepted" with scenarios {
  with_store("", () => {
    good = damage_one_of_three()
    _ = output_of("offload --all --accept-damage")
    write_file(first_segment, good)
    expect output_of("recover") == "next record 3\n"
    expect output_of("trim 0") == "dropped 0-2\n" and output_of("read") == "aaa\nbbb\nccc\n"
  })
}

test "damage that was accepted is reported as a loss, once" with scenarios {
  with_store("", () => {
    _ = damage_one_of_three()
    _ = output_of("offload --all --accept-damage")
    if each(false, true) { _ = output_of("trim 0") }
    result = hotcold("recover")
    expect result.stdout == "lost 1-1\nnext record 3\n" and result.exit_code == 3
    expect output_of("recover") == "next record 3\n"
  })
}

fn write_hex(path: Str, hex: Str) { write_file(path, codec.from_hex(hex) else panic("it's hex")) }

test "a bundle from an earlier version is fetched once, before it stands in for a segment"
    with scenarios {
  with_no_store(() => {
    // That version left these after `offload --all --accept-damage`. It noted no damage.
    write_hex(
      "hot/catalog",
      "889717bf340039e34b4f7c0f9179c0e7ee83241fc090fcfa030300877a05623e7c730f833299d6a5c0b61900"
        + "4082183745661950c3011b000000041a0000801b000000401a0000801b00000001e0a102b692f7fe83241fc0"
        + "90fcfa030018181fcca00292aad3627e503465626361363963313564356164316160a103241fc090fcfa0300"
        + "1818605e3d6f23",
    )
    write_hex("hot/index/00000000000000000", "82c090abed00a10245e4fcfa0318181fae2712")
    good = "036161615bf2222903626262849eca73036363633c793c8b"
    write_hex(first_segment, good)

    is_damaged = each(true, false)
    write_hex(
      "cold/4ebca69c15d5ad1a/00000000000000000-7e62d3aa9202a0cc",
      if is_damaged { good.replace("626262", "625862") } else { good },
    )

    expect output_of("recover") == "next record 3\n"
    if not is_damaged { expect bytes_billed(hotcold("recover")) == 0 }
    expect output_of("trim 0") == "dropped 0-2\n" and output_of("read") == "aaa\nbbb\nccc\n"
  })
}

type Number = Int where 0 <= it < 6
type Requests = Int where 0 <= it <= 7
type Sending = not_begun | killed_after(Requests) | finished
type Dropping = nothing | by_trim | by_append

// Records are damaged, perhaps uploaded and put back, and then `recover` runs.
data Round {
  damaged: Set<Number>,
  recovers_first: Bool,
  sending: Sending,
  put_back: Set<Number>,
  dropping: Dropping,
}

type Rounds = List<Round> where 1 <= it.size <= 3

// Each segment has two records, whose frames take 10 bytes each.
fn segment_with(number: Number) -> Text { segment_path(number / 2 * 2) }

fn set_letter(number: Number, letter: u8) {
  var contents = read_file_bytes(segment_with(number)) else return
  contents[number % 2 * 10 + 1] = letter
  write_file(segment_with(number), contents)
}

// Adds the records that the local segments have intact, since `recover` finds those.
fn recover_into(edit safe: Set<Int>) {
  expect hotcold("recover").exit_code is 0 | 3
  for number in 0..6 {
    if read_file_bytes(segment_with(number))?.get(number % 2 * 10 + 1) == 'r' { safe.add(number) }
  }
}

fn expect_to_read(numbers: Set<Int>) {
  for number in numbers { expect output_of("read {number}") == lines(number, number) }
}

test "no command removes the last intact copy of a record that recover has found" (rounds: Rounds)
    with scenarios {
  with_store("--segment-size 20 --bundle-size 40 --part-size 25 --budget 60", () => {
    _ = output_of("append", lines(0, 5))
    _ = output_of("seal")
    var safe = Set<Int>()
    for round in rounds {
      for number in round.damaged {
        set_letter(number, '?')
        _ = safe.swap_remove(number)
      }

      if round.recovers_first { recover_into(edit safe) }
      match round.sending {
        :not_begun => {}
        :killed_after(requests) =>
          kill_after(1s * requests + 500ms, "offload --all --accept-damage")
        :finished => _ = hotcold("offload --all --accept-damage")
      }

      for number in round.put_back { set_letter(number, 'r') }
      recover_into(edit safe)
      match round.dropping {
        :nothing => {}
        :by_trim => _ = hotcold("trim 20")
        :by_append => _ = hotcold("append", lines(100, 101))
      }

      expect_to_read(safe)
    }

    _ = output_of("trim 0")
    expect_to_read(safe)
  })
}
