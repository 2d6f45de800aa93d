// Reads records. It takes no lock, since committed bytes never change.
import ./delivery { Delivery }
import ./failure { Failure }
import ./hot { HotFolder }
import ./selection { Selection }

// Outputs the selected records, which all have to exist.
pub fn read_records(hot: HotFolder, selection: Selection) {
  catalog = hot.load()
  var delivery = Delivery(selection)
  while delivery.due is some(due) {
    segment = catalog.segment_with(due) else fail Failure.no_such_record(due)
    delivery.deliver_from(segment, hot.read_segment(segment))
    if delivery.due == due { fail Failure.damaged_record(due) }
  }
}
