// Helpers for the tests that run the real main on a simulated machine.
import io
import server/scenarios { CommandResult, read_file_bytes, run_command, write_file }
import ./catalog { Extent }
import ./main
import ./samples { record_for }
import ./writer { Receipts }

// For the calls of `io`, which don't take text.
pub fn segment_file(first: Int) -> Path { "hot/segments/{first.zero_pad(17)}" }

pub fn segment_path(first: Int) -> Text { segment_file(first).display() }

pub const first_segment: Text = segment_path(0)

// Cold storage is reliable unless the arguments say otherwise.
pub fn command_line(arguments: Str) -> Text { "hot cold --fail-percent 0 {arguments}" }

pub fn hotcold(arguments: Str, input: Str = "") -> CommandResult {
  run_command(command_line(arguments), input: input)
}

// Runs a command on the store in another folder, which shares the cold one.
pub fn run_in(store: Str, arguments: Str, input: Str = "") -> CommandResult {
  run_command("{store} cold --fail-percent 0 {arguments}", input: input)
}

// Runs a command that has to succeed, and returns what it printed.
pub fn output_of(arguments: Str, input: Str = "") -> Text {
  result = hotcold(arguments, input)
  expect result == CommandResult { ..result, exit_code: 0 }
  result.stdout
}

pub fn refusal(message: Str) -> CommandResult {
  CommandResult { exit_code: 1, stderr: "hotcold: {message}\n" }
}

pub fn with_no_store(scene: fn()) { scenarios.run(main.main, autostart: false, scene) }

pub fn with_store(policy: Str, scene: fn()) {
  with_no_store(() => {
    expect hotcold("init {policy}") == CommandResult {}
    scene()
  })
}

pub const history_sizes = "--segment-size 20 --bundle-size 40 --budget 90 --block-size 1"

// Records 0-11 are in three bundles, and 6-14 are in local segments.
pub fn with_history(scene: fn()) {
  with_store(history_sizes, () => {
    _ = output_of("append", lines(0, 14))
    _ = output_of("offload")
    scene()
  })
}

// Records from `first` to `last`, whose frames take 10 bytes each.
pub fn lines(first: Int, last: Int) -> Text {
  var text = ""
  for number in first..=last { text.add("{record_for(number)}\n") }
  text
}

pub fn saved(path: Str) -> List<u8> {
  read_file_bytes(path) else panic("the test names a file that exists")
}

pub fn flip_byte(path: Str, at: Int) {
  var contents = saved(path)
  contents[at] ^= 1
  write_file(path, contents)
}

// Seals three records, damages the second, and returns the segment as it was.
pub fn damage_one_of_three() -> List<u8> {
  _ = output_of("append", "aaa\nbbb\nccc\n")
  _ = output_of("seal")
  good = saved(first_segment)
  flip_byte(first_segment, 10)
  good
}

// Each of the command's requests takes a second.
pub fn kill_after(delay: Duration, arguments: Str) {
  _running = scenarios.start_command(command_line("--latency 1s {arguments}"))
  scenarios.wait(delay)
  scenarios.kill()
}

// The paths of the files below a folder, in order.
pub fn files_in(folder: Str) -> List<Text> {
  paths = scenarios.main_host().edit_disk((edit disk) => disk.files.keys())
  paths.filter(path => path.starts_with("{folder}/")).sorted()
}

// The first record of each segment that has a file.
pub fn local_segments() -> List<Int> {
  files_in("hot/segments").filter_map(path => path.trim_prefix("hot/segments/").to_int())
}

// What the segments' files really hold, whatever the catalog says.
pub fn local_size() -> Int {
  files_in("hot/segments").filter_map(path => read_file_bytes(path)).sum(contents => contents.size)
}

// For tests that append without main.
pub data IgnoredReceipts {}

pub IgnoredReceipts is Receipts {
  fn acknowledge(self, _added: Extent) {}
}

pub fn remove_folder(path: Path) {
  scenarios.main_host().run_function(() => io.remove_tree(path))
}

pub fn copy_hot_to_twin() {
  for path in files_in("hot") { write_file(path.replace("hot/", "twin/"), saved(path)) }
}

// The disk fails these of its next calls, counting from 0.
pub fn set_failing_calls(calls: [Int]) {
  scenarios.main_host().edit_disk((edit disk) => { disk.failing_calls = copy calls })
}

pub fn set_free_space(bytes: Int) {
  scenarios.main_host().edit_disk((edit disk) => { disk.free_bytes = bytes })
}

// The bytes on a command's bill.
pub fn bytes_billed(result: CommandResult) -> Int {
  before = result.stderr.cut_text(" bytes, cost").0
  before.cut_last(' ').1?.to_int() else panic("the command made a request")
}
