// A folder that imitates bulk storage: it's slow, it fails, it damages bytes, and it counts what's
// to be paid for. An object is a file, and its parts wait in a folder beside it.
import codec
import io
import random
import sha256
import tasks
import ./catalog { parse_object_name }
import ./cold { Cold, Error, Listed }
import ./upload { Digest }

pub type Percent = Int where 0 <= it <= 100

pub data Faults { latency: Duration = 0s, fail_percent: Percent = 0, corrupt_percent: Percent = 0 }

// A request counts even if it fails. Bytes count when they're moved, in either direction.
pub data Usage { requests: Int = 0, failures: Int = 0, bytes: Int = 0 }

pub type ColdFolder {
  bucket: Path,
  faults: Faults,
  rng: random.Rng,
  pub readonly usage: Usage = Usage {},
}

pub fn ColdFolder.new(bucket: Path, faults: Faults, seed: Int) -> ColdFolder {
  ColdFolder { bucket, faults, rng: random.new(seed) }
}

// The same service at another folder, with the bill so far.
pub fn ColdFolder.at(self, bucket: Path) -> ColdFolder {
  ColdFolder { bucket, faults: @faults, rng: @rng, usage: @usage }
}

pub fn make_bucket(bucket: Path) { io.make_folders(bucket) }

pub ColdFolder is Cold {
  fn put_part(edit self, object: Str, part: Size, bytes: [u8]) -> Cold.put_part {
    @serve((edit folder) => {
      received = folder.transfer(copy bytes)
      io.make_folders(folder.parts_of(object))
      io.save("{folder.parts_of(object)}/{part}", received)
    }) catch e {
      return :failed(e)
    }

    :done
  }

  fn assemble(edit self, object: Str, digests: [Digest]) -> Cold.assemble {
    damaged = @serve((edit folder) => folder.join_parts(object, digests)) catch e {
      return :failed(e)
    }

    if damaged.is_empty() { :done } else { :damaged(damaged) }
  }

  fn discard_parts(edit self, object: Str) -> Cold.discard_parts {
    @serve((edit folder) => io.remove_tree(folder.parts_of(object))) catch e { return :failed(e) }
    :done
  }

  fn fetch(edit self, object: Str, offset: Size, size: Size) -> Cold.fetch {
    sent = @serve((edit folder) => {
      var bytes = List.filled(size, u8(0))
      found = io.open("{folder.bucket}/{object}").read_at(offset, edit bytes)
      bytes.truncate(found)
      folder.transfer(bytes)
    }) catch e {
      return :failed(e)
    }

    :ok(sent)
  }

  fn list(edit self) -> Cold.list {
    objects = @serve((edit folder) => {
      found = objects_in(folder.bucket)

      // A run may have been killed before its object's name was durable. A service wouldn't list
      // it.
      io.sync(folder.bucket) catch io.Error { reason: :read_only, .. } {}
      found
    }) catch e {
      return :failed(e)
    }

    :ok(objects)
  }

  fn list_stores(edit self) -> Cold.list_stores {
    :ok(@serve((edit folder) => stores_in(folder.bucket)) catch e { return :failed(e) })
  }
}

fn objects_in(bucket: Path) -> List<Listed> {
  var objects = List<Listed>()
  for name in io.list_names(bucket).filter(name => parse_object_name(name) is not none) {
    if io.stat("{bucket}/{name}") is some(stat) and stat.kind is :file {
      objects.push(Listed { name, size: stat.size })
    }
  }

  objects
}

// Other people's stores, or a disk's lost+found, may not even be readable.
fn stores_in(folder: Path) -> List<Listed> {
  var stores = List<Listed>()
  for name in io.list_names(folder) {
    objects = objects_in("{folder}/{name}") catch e {
      if e.reason is :not_folder { continue }
      if e.reason is not :denied { fail e }
      List<Listed>()
    }

    if codec.from_hex(name)?.size == 8 or not objects.is_empty() {
      stores.push(Listed { name, size: objects.sum(object => object.size) })
    }
  }

  stores
}

fn ColdFolder.parts_of(self, object: Str) -> Path { "{@bucket}/{object}.parts" }

type DamagedParts { parts: List<Size> }

// Returns the damaged parts. Each is checked as it's copied, since another store may send it again.
fn ColdFolder.join_parts(self, object: Str, digests: [Digest]) -> List<Size> {
  io.save_with("{@bucket}/{object}", add => {
    var parts = List<Size>()
    for part, digest in digests {
      bytes = io.read("{@parts_of(object)}/{part}")
      if sha256.sha256(bytes) == digest { add(bytes) } else { parts.push(part) }
    }

    if not parts.is_empty() { fail DamagedParts { parts } }
  }) catch DamagedParts { parts } {
    return parts
  }

  []
}

// Half of the failures lose the request, and half lose the reply after the work is done.
fn ColdFolder.serve<T: Owned>(edit self, work: fn(edit ColdFolder) -> T fails io.Error) -> T {
  @usage.requests += 1
  _ = tasks.sleep(@faults.latency)

  // Only `init` makes the bucket, so a mistyped or unmounted folder never gets part of the history.
  has_bucket = io.exists(@bucket) catch e { fail Error.disk(e) }
  if not has_bucket { fail Error.no_bucket }

  is_failing = @rng.below(100) < @faults.fail_percent
  if is_failing { @usage.failures += 1 }
  if is_failing and @rng.chance(0.5) { fail Error.unavailable }

  reply = work(edit self) catch e {
    fail if e.reason is :missing { Error.missing } else { Error.disk(e) }
  }

  if is_failing { fail Error.unavailable }
  reply
}

// Returns the bytes as they arrive at the other end, where one bit may have flipped.
fn ColdFolder.transfer(edit self, take bytes: List<u8>) -> List<u8> {
  @usage.bytes += bytes.size
  if not bytes.is_empty() and @rng.below(100) < @faults.corrupt_percent {
    at = @rng.below(bytes.size)
    bytes[at] ^= u8(1 << @rng.below(8))
  }

  bytes
}
