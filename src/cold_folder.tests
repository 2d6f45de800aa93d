import system { FakeDisk }

with Fs, Disk, FileInfo, FileControl = FakeDisk.new()

fn new_bucket(faults: Faults, seed: Int = 1) -> ColdFolder {
  io.make_folders("bucket")
  ColdFolder("bucket", faults, seed)
}

fn greeting_digests() -> List<Digest> { [sha256.sha256("hello "), sha256.sha256("world")] }

fn upload_greeting() {
  cold.put_part("greeting", 1, "world")
  cold.put_part("greeting", 0, "hello ")
  expect cold.assemble("greeting", greeting_digests()).is_empty()
  cold.discard_parts("greeting")
}

test "parts become an object, and each request is slow and counted" {
  var folder = new_bucket(Faults { latency: 1s })
  start = Clock.monotonic()
  with Cold = edit folder {
    upload_greeting()
    expect cold.fetch("greeting", 4, 3) == "o w".bytes
    expect cold.fetch("greeting", 9, 5) == "ld".bytes
  }

  expect folder.usage == Usage { requests: 6, bytes: 16 }
  expect Clock.monotonic() - start >= 6s
  expect io.list_names("bucket") == ["greeting"]
}

test "retries get past lost requests and lost replies" {
  var folder = new_bucket(Faults { fail_percent: 30 }, each(0..20))
  with Cold = edit folder {
    upload_greeting()
    expect cold.fetch("greeting", 0, 11) == "hello world".bytes
  }

  expect folder.usage.requests == 5 + folder.usage.failures
}

test "an outage is given up on after ten attempts" {
  var folder = new_bucket(Faults { fail_percent: 100 })
  with Cold = edit folder {
    expect cold.put_part("greeting", 0, "hello") fails :unavailable
  }

  expect folder.usage.requests == 10
}

test "corruption is silent in both directions, but damaged parts aren't assembled" {
  with Cold = new_bucket(Faults {}) { upload_greeting() }
  with Cold = new_bucket(Faults { corrupt_percent: 100 }) {
    fetched = cold.fetch("greeting", 0, 11)
    expect fetched.size == 11 and fetched != "hello world".bytes

    cold.put_part("greeting", 0, "hello ")
    cold.put_part("greeting", 1, "world")
    expect cold.assemble("greeting", greeting_digests()) == [0, 1]
  }

  expect io.read("bucket/greeting") == "hello world".bytes
}

test "what's missing isn't asked for again" {
  var folder = new_bucket(Faults {})
  with Cold = edit folder {
    expect cold.fetch("greeting", 0, 1) fails :missing
    expect cold.assemble("greeting", greeting_digests()) fails :missing
    io.remove_tree("bucket")
    expect cold.put_part("greeting", 0, "hello") fails :no_bucket
  }

  expect folder.usage.requests == 3 and not io.exists("bucket")
}

const object_name = "00000000000000007-00000000000000ff"

test "a listing is a request, and has only assembled bundles" {
  var folder = new_bucket(Faults { fail_percent: 30, corrupt_percent: 100 }, each(0..5))
  io.make_folders("bucket/00000000000000009-00000000000000ff.parts")
  for name in [object_name, "{object_name}.aside", "7-00000000000000ff", "notes"] {
    io.save("bucket/{name}", "hello")
  }

  with Cold = edit folder {
    expect cold.list() == [Listed { name: object_name, size: 5 }]
  }

  expect folder.usage.requests == 1 + folder.usage.failures and folder.usage.bytes == 0
}

test "a store is a folder that's named as one, or has a bundle" {
  var folder = new_bucket(Faults {})
  for name in ["00000000000000aa", "lost+found", "renamed"] { io.make_folders("bucket/{name}") }
  io.save("bucket/renamed/{object_name}", "hello")
  io.save("bucket/00000000000000bb", "a file")
  with Cold = edit folder {
    expect cold.list_stores()
      == [Listed { name: "00000000000000aa", size: 0 }, Listed { name: "renamed", size: 5 }]
  }

  folder = folder.at("bucket/renamed")
  with Cold = edit folder { expect cold.list().size == 1 }
  expect folder.usage.requests == 2
}
