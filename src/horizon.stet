// What's known of where the records in a segment, a bundle or a block end.
import ./runs { Run, most_records_in }

pub type Horizon =
  // The catalog or an index says, as in a read or an upload.
  | exact(end: Size)
  // A recovery goes by the catalog, the count and the other files' names, and any of them may be
  // old. A run that begins at the limit or later is a stray, if it's out of place too.
  | estimate(end: Size, limit: Size?)

pub fn Horizon.end(self) -> Size {
  match self {
    :exact(end) | :estimate(end, _) => end
  }
}

// Whether the run could be the last in `size` bytes.
pub fn Horizon.is_reached_by(self, run: Run, size: Size) -> Bool {
  run.end_offset() == size and (self is :estimate(_, _) or run.end == @end())
}

// The furthest that the records in `size` bytes could go, if none was removed after this run.
pub fn Horizon.furthest_after(self, run: Run, size: Size) -> Size {
  match self {
    :exact(end) => end
    :estimate(_, _) => run.end + most_records_in(size - run.end_offset())
  }
}
