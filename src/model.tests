// Compares the whole program with a plain list of lines, while cold storage misbehaves.
import server/scenarios { power_loss, read_file_bytes }
import ./harness { files_in, output_of, with_store }

type Small = Int where 0 <= it <= 20

type Action =
  | append(count: Small, padding: Small)
  | seal
  | offload(all: Bool)
  | interrupted_offload
  | resize(segment: Small, bundle: Small, part: Small, block: Small)
  | cut_power
  | read(ranges: List<(u8, Small)>)

type Actions = List<Action> where it.size <= 12

const budget = 150

fn expect_ranges(faults: Str, model: [Text], picks: [(u8, Small)]) {
  ranges = picks.map(((start, length)) => {
    first = Int(start) % model.size
    (first, min(first + length / 4, model.size - 1))
  })

  var expected = ""
  for number, record in model {
    if ranges.is_empty() or ranges.any(((first, last)) => first <= number <= last) {
      expected.add("{number}\t{record}\n")
    }
  }

  words = ranges.map(((first, last)) => "{first}-{last}").join(" ")
  expect output_of("{faults} read -n {words}") == expected
}

fn append_to_both(faults: Str, edit model: List<Text>, count: Size, padding: Size) {
  records = List.filled_by(count, at => "{model.size + at}{"x".repeat(at * padding % 21)}")
  _ = output_of("{faults} append", records.map(record => "{record}\n").join(""))
  model.append(records)
}

test "the store agrees with a plain list" (actions: Actions, seed: u16) with scenarios {
  sizes = "--segment-size 50 --bundle-size 90 --part-size 40 --block-size 20"
  with_store("--budget {budget} {sizes} --request-price 30", () => {
    var model = List<Text>()
    append_to_both("", edit model, 20, 5)  // From the start, there are records in both places.
    for step, action in actions {
      faults = "--fail-percent 10 --corrupt-percent 10 --seed {Int(seed) * 100 + step}"
      match action {
        :append(count, padding) => append_to_both(faults, edit model, count, padding)
        :seal => _ = output_of("seal")
        :offload(all) => _ = output_of("{faults} offload {if all { "--all" } else { "" }}")
        :interrupted_offload => _ = harness.hotcold("{faults} --fail-percent 85 offload --all")
        :resize(segment, bundle, part, block) => {
          _ = output_of("set --segment-size {10 * segment + 1} --bundle-size {10 * bundle + 1}")
          _ = output_of("set --part-size {5 * part + 15} --block-size {3 * block + 1}")
        }
        :cut_power => power_loss()
        :read(picks) => expect_ranges(faults, model, picks)
      }

      expect_ranges(faults, model, [])
      on_disk = files_in("hot/segments").filter_map(path => read_file_bytes(path))
      expect on_disk.sum(contents => contents.size) <= budget
    }
  })
}
