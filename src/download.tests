import io
import system { FakeDisk }
import ./cold { Cold }
import ./cold_folder { ColdFolder, Faults, Percent }
import ./samples

with Fs, Disk, FileInfo, FileControl = FakeDisk.new(), Cold = ColdFolder("cold", Faults {}, 1)

const object = Listed { name: "bundle", size: 30 }

fn store_bundle(is_damaged: Bool) -> List<u8> {
  var bytes = samples.stored(0, 3)
  if is_damaged { bytes[13] = '?' }
  io.make_folders("cold")
  io.save("cold/bundle", bytes)
  bytes
}

test "a sound bundle is fetched once, and a damaged one four times" {
  (is_damaged, fetches) = each((false, 1), (true, 4))
  stored = store_bundle(is_damaged)
  expect fetch_whole(object, 0) == stored and Cold.fetch.calls.size == fetches
}

test "a reply that's cut short between records isn't taken for the bundle" {
  stored = store_bundle(false)
  Cold.fetch.answer_next(:ok(copy stored[..20]))
  expect fetch_whole(object, 0) == stored
}

test "damage that happens to repeat isn't taken for the bundle's own" {
  stored = store_bundle(false)
  var damaged = copy stored
  damaged[3] ^= 1
  for _ in 0..3 { Cold.fetch.answer_next(:ok(damaged)) }
  expect fetch_whole(object, 0) == stored
}

test "a bundle that was cut down to one byte settles too" {
  stored = store_bundle(false)
  with Cold = ColdFolder("cold", Faults { corrupt_percent: 20 }, each(0..100)) {
    expect fetch_whole(Listed { ..object, size: 1 }, 0) == stored[..1]
  }
}

test "fetches that never agree are given up on" {
  _ = store_bundle(false)
  for byte in 1..=max_fetches { Cold.fetch.answer_next(:ok(List.filled(30, u8(byte)))) }
  expect fetch_whole(object, 0) fails Failure(:unverified(0))
}

test "what's returned is what's stored, whatever is damaged on the way" (
  is_damaged: Bool,
  corrupt_percent: Percent,
  seed: u16,
) {
  stored = store_bundle(is_damaged)
  with Cold = ColdFolder("cold", Faults { corrupt_percent }, seed) {
    expect fetch_whole(object, 0) == stored
  }
}
