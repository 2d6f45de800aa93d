// Reads standard input as records, one to a line.
import io
import tasks

const batch_bytes = 8 << 20
const batch_records = 100_000
const batch_time = 1s

// Passes the lines on in batches, so that many records share a sync. A batch also ends after
// `batch_time`, so the lines of a slow writer don't wait in memory.
pub fn for_each_batch<E>(handle: fn([List<u8>]) fails E) {
  var input = io.stdin()
  while input.read_until('\n') is some(first) {
    var batch: List<List<u8>> = [first]
    tasks.limit_waits(batch_time, () => fill(edit batch, edit input)) catch io.Error {
      reason: :busy | :canceled,
      ..,
    } {}  // A partial line stays in the reader.

    handle(batch)
  }
}

fn fill(edit batch: List<List<u8>>, edit input: io.Reader) {
  var size = batch.sum(line => line.size)
  while size < batch_bytes and batch.size < batch_records {
    line = input.read_until('\n') else return
    size += line.size
    batch.push(line)
  }
}
