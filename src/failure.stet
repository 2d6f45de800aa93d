// The ways that a command can fail, apart from an error of the local disk.
import system

pub type Failure =
  | no_store
  | store_exists
  | records_exist
  | store_replaced
  | damaged_catalog
  | outdated_catalog(first: Int)
  | catalog_behind_count(count: u64)
  | recovery_unfinished
  | another_store(known: Text)
  | store_not_found(name: Text)
  | no_stores
  | several_stores(list: Text)
  | copies_differ(number: Size, one: Text, other: Text)
  | tangled_segments(number: Size, one: Text, other: Text)
  | damaged_segment(first: Size)
  | overgrown_segment(first: Size)
  | damaged_record(number: Size)
  | lost_record(number: Size)
  | no_such_record(number: Size)
  | changed_since_bundled(first: Size)
  | unverified(first: Size)
  | record_too_large(number: Size)
  | disk_full

pub Failure is Shown {
  fn text(self) -> LogLine {
    match self {
      :no_store =>
        "there's no store in that folder; `init` makes one, and `recover` rebuilds a lost catalog"
      :store_exists => "there's a store in that folder already"
      :records_exist =>
        "there's a store in that folder already, with no sound catalog; `recover` rebuilds it"
      :store_replaced => "another store has taken this one's place"
      :damaged_catalog =>
        "the catalog is damaged, or a later version wrote it; `recover` rebuilds it"
      :outdated_catalog(first) =>
        "the catalog is older than the segment that starts at record {first}; run `recover`"
      :catalog_behind_count(count) =>
        "the catalog is older than the log, which has had {count} records; run `recover`"
      :recovery_unfinished =>
        "a recovery is unfinished, so the catalog may be older than the log; run `recover`"
      :another_store(known) => "the catalog is that of store {known}, which --store doesn't name"
      :store_not_found(name) => "store {name} isn't in the cold folder"
      :no_stores => "there's no store in the cold folder"
      :several_stores(list) => "the cold folder has several stores, so choose one with --store: {system.unquoted_line(list)}"
      :copies_differ(number, one, other) =>
        "record {number} differs between {one} and {other}; set one of them aside"
      :tangled_segments(number, one, other) => "{one} and {other} overlap from record {number}, and each has records that the other has lost"
      :damaged_segment(first) => "the local segment that starts at record {first} is damaged"
      :overgrown_segment(first) => "the local segment that starts at record {first} is damaged, and longer than the store left it; run `recover`"
      :damaged_record(number) => "record {number} is damaged"
      :lost_record(number) =>
        "record {number} is lost, as it was missing or damaged when the store was recovered"
      :no_such_record(number) => "there's no record {number} yet"
      :changed_since_bundled(first) =>
        "the local segments from record {first} on have changed since they were bundled"
      :unverified(first) => "the bundle that starts at record {first} keeps arriving damaged"
      :record_too_large(number) => "record {number} would be larger than the whole local budget"
      :disk_full => "the disk would have too little free space, even with every segment dropped"
    }
  }
}
