// Bulk storage, as the store sees it. Each operation is one request, and is safe to repeat, so the
// functions here try a request again until it works or their patience runs out.
import backoff { Backoff }
import io
import ./upload { Digest }

pub type Error =
  | unavailable  // the request may or may not have been carried out
  | missing      // there's no such object, or no such part
  | no_bucket
  | disk(io.Error)

pub Error is Shown {
  fn text(self) -> LogLine {
    match self {
      :unavailable => "cold storage is unavailable"
      :missing => "cold storage has lost a bundle"
      :no_bucket => "the cold folder isn't the one that this store was made with"
      :disk(cause) => "cold storage failed: {cause}"
    }
  }
}

// An object and its size, or a store and the size of its bundles.
pub data Listed { name: Text, size: Size }

pub port Cold {
  put_part(object: Str, part: Size, bytes: [u8]) within forever -> done | failed(Error)

  // Joins the parts into the object, unless some don't have their digests. So an object can't be
  // replaced by a damaged one. The parts stay until they're discarded, so that one can be replaced.
  assemble(object: Str, digests: [Digest]) within forever
    -> done | damaged(List<Size>) | failed(Error)

  discard_parts(object: Str) within forever -> done | failed(Error)

  // The bytes that come back may be wrong, or too few.
  fetch(object: Str, offset: Size, size: Size) within forever -> ok(List<u8>) | failed(Error)

  // The assembled objects, in the order of their names.
  list() within forever -> ok(List<Listed>) | failed(Error)

  // This is for the cold folder itself, before a store has been chosen.
  list_stores() within forever -> ok(List<Listed>) | failed(Error)
}

// Ten attempts, with up to nine seconds of waiting in all.
pub fn patience() -> Backoff {
  Backoff.new(max_attempts: 10, first_delay: 50ms, max_delay: 2s)
}

fn with_retries<T: Owned>(request: fn() -> T fails Error) -> T {
  var retries = patience()
  loop {
    return request() catch e {
      if e is :unavailable and retries.wait() { continue }
      fail e
    }
  }
}

pub fn put_part(object: Str, part: Size, bytes: [u8]) {
  with_retries(() => match Cold.put_part(object, part, bytes) {
    :done => {}
    :failed(e) => fail e
    :timed_out | :canceled | :malformed => fail Error.unavailable
  })
}

// Returns the damaged parts. If there are any, the object is left as it was.
pub fn assemble(object: Str, digests: [Digest]) -> List<Size> {
  with_retries(() => match Cold.assemble(object, digests) {
    :done => List<Size>()
    :damaged(parts) => parts
    :failed(e) => fail e
    :timed_out | :canceled | :malformed => fail Error.unavailable
  })
}

pub fn discard_parts(object: Str) {
  with_retries(() => match Cold.discard_parts(object) {
    :done => {}
    :failed(e) => fail e
    :timed_out | :canceled | :malformed => fail Error.unavailable
  })
}

pub fn fetch(object: Str, offset: Size, size: Size) -> List<u8> {
  // It asks for just these bytes, and doesn't pay again once it has an answer.
  claim before Cold.fetch(asked, from, count) {
    asked == object and from == offset and count == size and not Cold.fetch returned :ok(_)
  }

  claim if succeeds { last Cold.fetch returned :ok(bytes) and bytes == result }
  claim never uses Cold except [Cold.fetch]

  with_retries(() => match Cold.fetch(object, offset, size) {
    :ok(bytes) => bytes
    :failed(e) => fail e
    :timed_out | :canceled | :malformed => fail Error.unavailable
  })
}

pub fn list() -> List<Listed> {
  with_retries(() => match Cold.list() {
    :ok(objects) => objects
    :failed(e) => fail e
    :timed_out | :canceled | :malformed => fail Error.unavailable
  })
}

pub fn list_stores() -> List<Listed> {
  with_retries(() => match Cold.list_stores() {
    :ok(stores) => stores
    :failed(e) => fail e
    :timed_out | :canceled | :malformed => fail Error.unavailable
  })
}
