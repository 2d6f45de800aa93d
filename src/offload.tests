import io
import system { FakeDisk }
import ./cold { Cold }
import ./cold_folder { ColdFolder, Faults }
import ./harness { IgnoredReceipts, first_segment, segment_path }
import ./policy { Policy, default_policy }
import ./writer { Receipts }

const second_segment: Text = segment_path(2)

with Fs, Disk, FileInfo, FileControl = FakeDisk.new(), Cold = ColdFolder("cold", Faults {}, 1)
with Receipts = IgnoredReceipts {}

// Two sealed segments of 20 bytes, which make a bundle of three parts.
fn new_store() -> HotFolder {
  hot = HotFolder("hot", "cold")
  policy = Policy { ..default_policy, segment_size: 20, part_size: 15 }
  hot.create(Catalog("cold", policy), () => cold_folder.make_bucket("cold"))
  writer.append(hot, List.filled(4, copy "hello".bytes))
  hot.seal()
  hot
}

// The object, or else the folder of its parts.
fn first_in_bucket() -> Text { "cold/{io.list_names("cold")[0]}" }

// Starts the upload, and has cold storage fail once the first part has been sent.
fn send_first_part(hot: HotFolder) {
  catalog = hot.load()
  begin_upload(hot, catalog, catalog.sealed, accepts_damage: false)
  upload = hot.load().upload else panic("it has just begun")
  obstacle: Path = "cold/{upload.object_name()}.parts/1"
  io.make_folders(obstacle)
  expect upload_bundle(hot, :every_segment) fails cold.Error(:disk(_))
  io.remove(obstacle)
  expect hot.load().upload?.stage == :sending([1, 2])
}

fn sent_parts() -> List<Size> { Cold.put_part.calls.map(call => call.args.part) }

test "small segments become one object, which is sent in parts and read back" {
  hot = new_store()
  expect upload_bundle(hot, :full_bundles) is none
  expect upload_bundle(hot, :every_segment) == Extent { first: 0, end: 4, size: 40 }
  expect upload_bundle(hot, :every_segment) is none

  expect Fs.files[first_in_bucket()] == Fs.files[first_segment] + Fs.files[second_segment]
  expect io.list_names("cold").size == 1
  expect sent_parts() == [0, 1, 2]
  expect Cold.fetch.calls.map(call => (call.args.offset, call.args.size))
    == [(0, 15), (15, 15), (30, 10)]
}

test "a step toward a copy stops at its limit, and does nothing once there's a copy" {
  hot = new_store()
  for _ in 0..2 { step_toward_copy(hot, 0, limit: 2) }
  step_toward_copy(hot, 0, limit: 4)
  expect hot.load().verified_end() == 2 and sent_parts() == [0, 1]
}

test "an interrupted upload goes on from the part that failed" {
  hot = new_store()
  send_first_part(hot)
  expect upload_bundle(hot, :full_bundles) is not none
  expect sent_parts() == [0, 1, 1, 2]
}

test "only the part that was stored wrong is sent again" {
  hot = new_store()
  send_first_part(hot)
  Fs.files["{first_in_bucket()}/0"][3] ^= 1
  expect upload_bundle(hot, :full_bundles) is not none
  expect sent_parts() == [0, 1, 1, 2, 0]
}

test "a part of the assembled object that reads back wrong is sent again" {
  hot = new_store()
  Cold.fetch.answer_next(:failed(:no_bucket))
  expect upload_bundle(hot, :every_segment) fails cold.Error(:no_bucket)
  Fs.files[first_in_bucket()][18] ^= 1
  expect upload_bundle(hot, :every_segment) is not none
  expect sent_parts() == [0, 1, 2, 1]
}

test "damage on the way back doesn't cause a second upload" {
  hot = new_store()
  Cold.fetch.answer_next(:ok([1, 2, 3]))
  expect upload_bundle(hot, :every_segment) is not none
  expect sent_parts() == [0, 1, 2]
}

test "a part or an object that was acknowledged but not kept is sent again" {
  hot = new_store()
  if each(true, false) {
    Cold.put_part.answer_next(:done)
  } else {
    Cold.assemble.answer_next(:done)
  }

  expect upload_bundle(hot, :every_segment) is not none
  expect sent_parts() == [0, 1, 2, 0, 1, 2]
}

test "a copy that never reads back right isn't verified" {
  hot = new_store()
  with Cold = ColdFolder("cold", Faults { corrupt_percent: 100 }, 1) {
    expect upload_bundle(hot, :every_segment) fails Failure(:unverified(0))
  }

  expect hot.load().verified_end() == 0
  expect upload_bundle(hot, :every_segment) is not none
}

test "an object only ever holds its segments' bytes, whatever is damaged on the way" (
  corrupt_percent: cold_folder.Percent,
  seed: Int,
) {
  hot = new_store()
  with Cold = ColdFolder("cold", Faults { corrupt_percent }, seed) {
    _ = upload_bundle(hot, :every_segment) catch Failure(:unverified(_)) { none }
  }

  segments = Fs.files[first_segment] + Fs.files[second_segment]
  for path, contents in Fs.files {
    if path.starts_with("cold/") and not path.contains(".parts/") { expect contents == segments }
  }
}

test "local damage isn't uploaded unless the operator accepts it" {
  hot = new_store()
  send_first_part(hot)
  Fs.files[second_segment][3] ^= 1
  expect upload_bundle(hot, :every_segment) fails Failure(:changed_since_bundled(0))
  expect upload_bundle(hot, :every_segment) fails Failure(:damaged_segment(2))
  expect upload_bundle(hot, :every_segment, accepts_damage: true) is not none
  expect io.list_names("cold").size == 1
}
