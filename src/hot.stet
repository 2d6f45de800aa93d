// The store's files on the local disk:
//
//     catalog           replaced whole at each change
//     count             how many records the log has had, which an old catalog can't take back
//     segments/FIRST    a segment's frames, named for its first record
//     index/FIRST       a bundle's index, which outlives its segments
//     index/FIRST-HASH  the same for a spare bundle, since another may start at the same record
//     recovery/         there while a recovery is unfinished, with what it has found so far
import bytes
import file_details
import io
import ./catalog { Bundle, Catalog, Extent, parse_first }
import ./checksummed
import ./damage
import ./failure { Failure }
import ./index { Block, Index, decode_blocks, decode_end }

// The bucket says which store this is, since another may be made at its path while a command runs.
pub type HotFolder { path: Path, pub readonly bucket: Text }

pub fn HotFolder.new(path: Path, bucket: Str) -> HotFolder { HotFolder { path, bucket } }

// The padding makes a listing come out in order.
fn file_name(first: Size) -> Text { first.zero_pad(17) }

// So a claim that only one segment's file is changed leaves the others out.
pub proof fn segments_have_their_own_names(a: Size, b: Size) {
  claim if a != b { file_name(a) != file_name(b) }
}

fn catalog_in(folder: Path) -> Path { "{folder}/catalog" }

fn HotFolder.catalog_path(self) -> Path { catalog_in(@path) }

fn HotFolder.count_path(self) -> Path { "{@path}/count" }

fn HotFolder.recovery_path(self) -> Path { "{@path}/recovery" }

fn HotFolder.note_path(self, name: Str) -> Path { "{@path}/recovery/{name}" }

fn HotFolder.segment_path_at(self, first: Size) -> Path { "{@path}/segments/{file_name(first)}" }

fn HotFolder.segment_path(self, segment: Extent) -> Path { @segment_path_at(segment.first) }

fn HotFolder.index_path(self, bundle: Extent) -> Path { "{@path}/index/{file_name(bundle.first)}" }

fn HotFolder.spare_index_path(self, spare: Bundle) -> Path { "{@path}/index/{spare.object_name()}" }

// A store that was restored from its catalog has neither.
pub fn HotFolder.make_subfolders(self) {
  io.make_folders("{@path}/segments")
  io.make_folders("{@path}/index")
}

// `prepare` is called once it's known that the folder is free, and before the store exists.
pub fn HotFolder.create(self, catalog: Catalog, prepare: fn() fails io.Error) {
  claim before HotFolder.save(_, _) { io.exists(@catalog_path()) returned false }

  io.make_folders(@path)
  _lock = io.lock("{@path}/")
  @make_subfolders()

  // Segments whose catalog was lost are still somebody's records.
  if io.exists(@catalog_path()) or not io.list_names("{@path}/segments").is_empty() {
    fail if find_catalog(@path) is none { Failure.records_exist } else { Failure.store_exists }
  }

  @check_not_recovering()
  prepare()
  @save_count(0)
  @save(catalog)
}

spec fn decodes_to(saved: [u8], catalog: Catalog) -> Bool {
  checksummed.unwrap(saved) is some(contents) and bytes.try_decode<Catalog>(contents) == catalog
}

// Reads the catalog of whichever store is in the folder. This needs no lock, since it gets one
// whole version.
pub fn read_catalog(folder: Path) -> Catalog {
  claim if succeeds {
    last io.read(path, _) returned saved
      and path == catalog_in(folder)
      and decodes_to(saved, result)
  }

  claim if succeeds {
    after io.read(_, _) returned _ {
      io.sync(folder) returned _ or io.sync(folder) failed io.Error { reason: :read_only, .. }
    }
  }

  saved = io.read(catalog_in(folder)) catch io.Error { reason: :missing, .. } {
    fail Failure.no_store
  }

  // The run that saved it may have stopped before its rename was durable. Nobody may act on a
  // version, or be shown one, that a power cut could still undo.
  io.sync(folder) catch io.Error { reason: :read_only, .. } {}
  contents = checksummed.unwrap(saved) else fail Failure.damaged_catalog
  bytes.try_decode<Catalog>(contents) else fail Failure.damaged_catalog
}

// Returns none if the catalog is missing or damaged.
pub fn find_catalog(folder: Path) -> Catalog? {
  read_catalog(folder) catch Failure(:no_store | :damaged_catalog) { none }
}

pub fn HotFolder.load(self) -> Catalog {
  claim if succeeds {
    last read_catalog(@path) returned result and result.bucket == @bucket
  }

  catalog = read_catalog(@path)
  if catalog.bucket != @bucket { fail Failure.store_replaced }
  catalog
}

// A catalog from a backup would take newer records for a crash's leftovers, and cut them off. It
// gives itself away, since a segment's file is only made once the saved catalog has it as open, and
// the count is only raised once the saved catalog has that many records.
pub fn HotFolder.check_catalog_is_current(self) {
  @check_not_recovering()

  // These come first, as others may be appending.
  names = io.list_names("{@path}/segments")
  count = @find_count() else 0

  catalog = @load()
  if names.filter_map(name => name.to_int()).first_where(first => first > catalog.open.first)
      is some(later) {
    fail Failure.outdated_catalog(later)
  }

  check_count(catalog, count)
}

pub fn HotFolder.is_recovering(self) -> Bool {
  claim if succeeds { last io.exists(@recovery_path()) returned result }

  io.exists(@recovery_path())
}

fn HotFolder.check_not_recovering(self) {
  if @is_recovering() { fail Failure.recovery_unfinished }
}

fn check_count(catalog: Catalog, count: u64) {
  if count > u64(catalog.record_count()) { fail Failure.catalog_behind_count(count) }
}

// If the file is missing, as in a store from an earlier version, or damaged, then nothing is known.
pub fn HotFolder.find_count(self) -> u64? {
  saved = io.read(@count_path()) catch io.Error { reason: :missing, .. } { return none }
  (try checksummed.unwrap(saved)).le64(0)
}

// The file is replaced and not written in place, since a snapshot may share it by a hard link.
fn HotFolder.save_count(self, count: Size) {
  claim before io.save(path, _, durable) { path == @count_path() and durable }
  claim never uses files except [io.save]

  io.save(@count_path(), checksummed.wrap(copy u64(count).le_bytes()[..]))
}

fn HotFolder.save(self, catalog: Catalog) {
  claim before io.save(path, _, _) { path == @catalog_path() }
  claim never uses files except [io.save]
  claim if succeeds {
    last io.save(path, saved, true) returned _
      and path == @catalog_path()
      and decodes_to(saved, catalog)
  }

  io.save(@catalog_path(), checksummed.wrap(bytes.encode(catalog)))
}

// Every change to the catalog goes through here, one at a time. If `apply` fails, nothing is saved.
pub fn HotFolder.change<T: Owned, E>(self, apply: fn(edit Catalog) -> T fails E) -> T {
  claim before HotFolder.load(_) { io.lock(shared: false) returned _ } except [apply]
  claim before HotFolder.save(_, _) { HotFolder.load returned _ }

  _lock = io.lock("{@path}/") catch io.Error { reason: :missing, .. } { fail Failure.no_store }
  @check_not_recovering()
  var catalog = @load()
  count = @find_count() else 0
  check_count(catalog, count)  // An old catalog may have been put back since the command began.
  outcome = apply(edit catalog)
  @save(catalog)
  if u64(catalog.record_count()) > count { @save_count(catalog.record_count()) }
  outcome
}

spec fn HotFolder.is_file_of(self, segment: Extent, file: io.File) -> Bool {
  file.name == @segment_path(segment).display()
}

spec fn HotFolder.was_synced(self, segment: Extent) -> Bool {
  any io.File.sync(file) returned _ { @is_file_of(segment, file) }
}

// Whether the segment's file has another name too, as it does after `cp -al`.
pub fn HotFolder.is_linked(self, segment: Extent) -> Bool {
  claim if succeeds {
    last file_details.metadata(@segment_path(segment), true) returned found
      and result == (found is some(file) and file.links > 1)
  }

  file_details.metadata(@segment_path(segment), follow: true) is some(file) and file.links > 1
}

// What follows a linked file's committed bytes may be another store's records. So before it's cut
// or written to, it's replaced by a copy of those bytes alone.
fn HotFolder.unshare(self, open: Extent) {
  claim if succeeds {
    HotFolder.is_linked(self, open) returned false or io.save returned _
  }

  claim before io.save(path, saved, durable) {
    path == @segment_path(open)
      and durable
      and last io.File.read_exact(file, 0, open.size) returned committed
      and @is_file_of(open, file)
      and committed == saved
  }

  claim never uses files except [files.read, io.save]

  if not @is_linked(open) { return }
  path = @segment_path(open)
  committed = io.open(path).read_exact(0, open.size) else fail Failure.damaged_segment(open.first)
  io.save(path, committed)
}

spec fn HotFolder.is_end_of(self, segment: Extent, file: io.File, offset: Int) -> Bool {
  @is_file_of(segment, file) and offset == segment.size
}

spec fn was_checked(segment: Extent) -> Bool {
  last HotFolder.check_not_overgrown(_, _, segment) returned _
}

// Durably writes frames after the open segment's committed bytes. Call it inside `change`.
pub fn HotFolder.extend_segment(self, catalog: Catalog, frames: [u8]) {
  // It changes nothing but what follows those bytes, and only if no record has been pushed there.
  claim before io.File.resize(file, size) { @is_end_of(catalog.open, file, size) }
  claim before io.File.write_at(file, at, _) { @is_end_of(catalog.open, file, at) }
  claim before io.open_to_write(_, _, _) { HotFolder.unshare(self, catalog.open) returned _ }
  claim before HotFolder.unshare(_, segment) { segment == catalog.open and was_checked(segment) }
  claim never uses files except [
    files.read,
    HotFolder.unshare,
    io.sync_parent,
    io.open_to_write,
    io.File.resize,
    io.File.write_at,
    io.File.sync,
  ]

  claim if succeeds {
    last io.File.write_at(file, at, frames) returned _ and @is_end_of(catalog.open, file, at)
  }

  // The sync comes last, and a new file's name is durable too.
  claim if succeeds {
    after io.File.write_at(_, _, _) returned _ {
      @was_synced(catalog.open) and io.File.resize never called
    }
  }

  claim if succeeds and catalog.open.is_empty() {
    io.open_to_write(@segment_path(catalog.open), create: true, durable: true) returned _
  }

  open = catalog.open
  @check_not_overgrown(catalog, open)
  @unshare(open)

  // A run that replaced the file may have been killed before its new name was durable.
  if not open.is_empty() { io.sync_parent(@segment_path(open)) }
  file = io.open_to_write(@segment_path(open), create: open.is_empty())
  if file.size() < open.size { fail Failure.damaged_segment(open.first) }

  // Leftovers are cut off and not just written over, since a block whose sync once failed may
  // never be saved otherwise.
  file.resize(open.size)
  file.write_at(open.size, frames)
  file.sync()
}

pub fn HotFolder.seal(self) { @change((edit catalog) => @seal_open(edit catalog)) }

// This also cuts off the segment's leftovers. Call it inside `change`.
pub fn HotFolder.seal_open(self, edit catalog: Catalog) {
  claim before HotFolder.cut_leftovers(_, sealing) { sealing.open == old catalog.open }
  claim before Catalog.seal(_) { io.sync(@segment_path(old catalog.open)) returned _ }
  claim never uses files except [files.read, HotFolder.cut_leftovers]
  claim catalog.policy == old catalog.policy
  claim catalog.record_count() == (old catalog).record_count()

  @cut_leftovers(catalog)
  catalog.seal()
}

// How many bytes the file has after the segment's committed ones.
pub fn HotFolder.leftover_size(self, segment: Extent) -> Size {
  stat = io.stat(@segment_path(segment)) else return 0
  max(stat.size - segment.size, 0)
}

// Damage that adds bytes pushes records past the committed size, where they'd pass for leftovers.
// `extend_segment`, `cut_leftovers` and `read_to_bundle` call this, so their callers needn't.
pub fn HotFolder.check_not_overgrown(self, catalog: Catalog, segment: Extent) {
  if @leftover_size(segment) == 0 { return }
  stored = @read_segment_bytes(segment, 0, segment.size)
  if not damage.is_self_contained(catalog, segment, stored) {
    fail Failure.overgrown_segment(segment.first)
  }
}

// Frees what a crash left after the open segment's committed bytes. Call it inside `change`.
pub fn HotFolder.cut_leftovers(self, catalog: Catalog) {
  claim before io.File.resize(file, size) { @is_end_of(catalog.open, file, size) }
  claim before io.open_to_write(_, _, _) { HotFolder.unshare(self, catalog.open) returned _ }
  claim before HotFolder.unshare(_, segment) { segment == catalog.open and was_checked(segment) }
  claim if succeeds {
    was_checked(catalog.open) and io.sync(@segment_path(catalog.open)) returned _
  }

  claim never uses files except [
    files.read,
    HotFolder.unshare,
    io.open_to_write,
    io.File.resize,
    io.sync,
    io.sync_parent,
  ]

  open = catalog.open
  @check_not_overgrown(catalog, open)
  path = @segment_path(open)
  if @leftover_size(open) > 0 {
    @unshare(open)
    io.open_to_write(path, create: false).resize(open.size)
  }

  // Otherwise a power cut could bring those bytes back, where the budget doesn't count them. The
  // cut may have been made by an earlier run, which was then killed.
  io.sync(path)
  io.sync_parent(path)
}

pub fn HotFolder.remove_segment(self, segment: Extent) {
  claim before io.remove(path, _) { path == @segment_path(segment) }
  claim never uses files except [io.remove]

  io.remove(@segment_path(segment))
}

pub fn HotFolder.has_file(self, segment: Extent) -> Bool { io.exists(@segment_path(segment)) }

// Returns none if the file system doesn't say.
pub fn HotFolder.free_space(self) -> Int? {
  file = io.open(@catalog_path())
  match Disk.free_space(file.handle) {
    :ok(free) => free
    :failed(:unsupported) => none
    :failed(reason) => fail file.error(reason)
  }
}

pub fn HotFolder.read_segment(self, segment: Extent) -> List<u8> {
  claim if succeeds {
    HotFolder.read_segment_bytes(self, segment, 0, segment.size) returned result
  }

  @read_segment_bytes(segment, 0, segment.size)
}

// Only a segment's committed bytes are uploaded, so this fails unless they're all that it needs.
pub fn HotFolder.read_to_bundle(self, catalog: Catalog, segment: Extent) -> List<u8> {
  @check_not_overgrown(catalog, segment)
  @read_segment(segment)
}

// If the file is missing or has been cut short, the lost bytes read as 0xff. Every caller tests
// checksums, so that's found and handled like any other damage. Zeros wouldn't do, since they're a
// sound empty record for one number in 2^32, while a run of 0xff is never a frame.
pub fn HotFolder.read_segment_bytes(self, segment: Extent, offset: Size, size: Size) -> List<u8> {
  claim if succeeds { result.size == size }
  claim never uses files except [files.read]
  claim every contents: List<u8> {
    if succeeds and io.open never failed and io.holds(@segment_path(segment).display(), contents) {
      every at in offset..min(offset + size, contents.size) { result[at - offset] == contents[at] }
    }
  }

  var stored = List.filled(size, u8(0xff))
  file = io.open(@segment_path(segment)) catch io.Error { reason: :missing, .. } { return stored }
  _ = file.read_at(offset, edit stored)
  stored
}

// One run uploads at a time. Never wait for this inside `change`, since its holder makes changes.
pub fn HotFolder.lock_uploads(self, wait: Duration = forever) -> io.Lock {
  io.lock("{@path}/index/", wait)
}

pub fn HotFolder.save_index(self, bundle: Extent, index: Index) {
  claim before io.save(path, _, _) { path == @index_path(bundle) }
  claim never uses files except [io.save]

  io.save(@index_path(bundle), index.encode())
}

pub fn HotFolder.save_spare_index(self, spare: Bundle, index: Index) {
  claim before io.save(path, _, _) { path == @spare_index_path(spare) }
  claim never uses files except [io.save]

  io.save(@spare_index_path(spare), index.encode())
}

// An index outlives its bundle too, and so shows which numbers were given out.
pub fn HotFolder.indexed_end(self) -> Size {
  var furthest: Size = 0
  for name in io.list_names("{@path}/index") {
    saved = io.read("{@path}/index/{name}") catch _ { continue }
    if decode_end(saved) is some(end) { furthest = max(furthest, end) }
  }

  furthest
}

// Returns none if the bundle's index is missing, damaged or unreadable.
pub fn HotFolder.load_blocks(self, bundle: Bundle) -> List<Block>? {
  read_blocks(@spare_index_path(bundle), bundle.records)
    else read_blocks(@index_path(bundle.records), bundle.records)
}

fn read_blocks(path: Path, bundle: Extent) -> List<Block>? {
  saved = io.read(path) catch _ { return none }
  decode_blocks(saved, bundle)
}

// Keeps out uploads and changes while `work` runs. It's given the catalog, if there's a sound one.
pub fn HotFolder.with_locks<T: Owned, E>(self, work: fn(Catalog?) -> T fails E) -> T {
  @make_subfolders()
  _uploads = @lock_uploads()
  _changes = io.lock("{@path}/")
  catalog = find_catalog(@path)
  if catalog is some(found) and found.bucket != @bucket { fail Failure.store_replaced }
  work(catalog)
}

// From now until `end_recovery`, even after a crash, `change` is refused.
pub fn HotFolder.begin_recovery(self) {
  io.make_folders(@recovery_path())
  io.sync(@path)
}

pub fn HotFolder.save_recovered(self, catalog: Catalog) {
  @save(catalog)
  @save_count(catalog.record_count())
}

pub fn HotFolder.end_recovery(self) {
  claim before io.remove_tree(path, _) { path == @recovery_path() }
  claim never uses files except [io.remove_tree]

  io.remove_tree(@recovery_path())
}

// The first record of each file in the segments' folder, in order, whatever the catalog says.
pub fn HotFolder.list_segments(self) -> List<Size> {
  io.list_names("{@path}/segments").filter_map(name => parse_first(name))
}

pub fn HotFolder.name_of_segment(self, first: Size) -> Text { @segment_path_at(first).display() }

pub fn HotFolder.read_whole_segment(self, first: Size) -> List<u8> {
  io.read(@segment_path_at(first))
}

// Makes a crash's leftovers durable. A sync wouldn't do, since a block whose sync once failed may
// never be saved.
pub fn HotFolder.rewrite_segment(self, first: Size) {
  claim before io.save(path, saved, durable) {
    path == @segment_path_at(first)
      and durable
      and last io.read(from, _) returned contents
      and from == path
      and contents == saved
  }

  claim never uses files except [files.read, io.save]

  io.save(@segment_path_at(first), @read_whole_segment(first))
}

pub fn HotFolder.save_note(self, name: Str, take note: List<u8>) {
  claim before io.save(path, _, _) { path == @note_path(name) }
  claim never uses files except [io.save]

  io.save(@note_path(name), checksummed.wrap(note))
}

// Returns none if it's missing or damaged.
pub fn HotFolder.load_note(self, name: Str) -> List<u8>? {
  saved = io.read(@note_path(name)) catch io.Error { reason: :missing, .. } { return none }
  copy try checksummed.unwrap(saved)
}
