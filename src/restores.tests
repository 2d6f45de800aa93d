// Puts a store back from a backup of its catalog.
import server/scenarios { read_file_bytes, write_file }
import ./harness { hotcold, lines, output_of, refusal, with_store }

fn saved_catalog() -> List<u8> { read_file_bytes("hot/catalog") else panic("init made it") }

test "an append under an old catalog doesn't cut off the records that came later" with scenarios {
  with_store("--segment-size 30", () => {
    _ = output_of("append", lines(0, 0))
    backup = saved_catalog()
    _ = output_of("append", lines(1, 4))
    write_file("hot/catalog", backup)
    expect hotcold("append", "new\n")
      == refusal("the catalog is older than the segment that starts at record 3")
    expect output_of("read") == lines(0, 0)
  })
}
