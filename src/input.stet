// Reads standard input as records, one to a line.
import io
import tasks

const batch_bytes = 8 << 20
const batch_records = 100_000
const batch_time = 1s

pub data LineTooLong {}

// Passes the lines on in batches, so that many records share a sync. A batch also ends after
// `batch_time`, so the lines of a slow writer don't wait in memory.
//
// It fails at a line that reaches `size_limit`, without reading the rest, once the earlier lines
// have been handled. The limit is asked for each batch, since it may change as the input goes on.
pub fn for_each_batch<E>(size_limit: fn() -> Size fails E, handle: fn([List<u8>]) fails E) {
  var input = io.stdin()
  while input.fill(1) > 0 {
    limit = size_limit()
    line = input.read_until('\n', limit) catch io.Error { reason: :too_large, .. } {
      if size_limit() > limit { continue }
      fail LineTooLong {}
    }

    first = line else return
    var batch: List<List<u8>> = [first]
    tasks.limit_waits(batch_time, () => fill(edit batch, edit input, limit)) catch io.Error {
      reason: :busy | :canceled | :too_large,
      ..,
    } {}  // A line that's partial or too long stays in the reader.

    handle(batch)
  }
}

fn fill(edit batch: List<List<u8>>, edit input: io.Reader, limit: Size) {
  var size = batch.sum(line => line.size)
  while size < batch_bytes and batch.size < batch_records {
    line = input.read_until('\n', limit) else return
    size += line.size
    batch.push(line)
  }
}
