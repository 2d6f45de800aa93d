// The command line.
import cli
import settings
import ./cold_folder { Percent }
import ./failure { Failure }
import ./policy { Policy, Prices }
import ./selection { Range }

// Keeps a log whose older segments move to slow bulk storage.
pub data Options {
  hot: cli.File,                 // the store's folder on the local disk
  cold: cli.File,                // the folder that imitates bulk storage
  latency: Duration = 20ms,      // how long each request to it takes
  fail_percent: Percent = 2,     // how many requests in 100 fail
  corrupt_percent: Percent = 0,  // how many transfers in 100 are silently damaged
  seed: Int?,                    // have the same requests fail on every run
  command: Command,
}

pub type Command =
  | init(PolicyOptions)      // make an empty store
  | set(PolicyOptions)       // change its sizes or prices from now on
  | status                   // show which records are at each stage
  | append                   // add each line of standard input as a record
  | seal                     // close the open segment
  | offload(OffloadOptions)  // bundle, upload and verify sealed segments
  | trim(size: Amount<0>)    // drop the oldest local segments until the rest take at most SIZE
  // print records, as in 7, 10-19 or 20-, or all of them
  | read(ranges: List<RecordRange>, ReadOptions)
  // rebuild the catalog and the indexes from what's left
  | recover(RecoverOptions, PolicyOptions)

// Whether the command changes the store by its catalog, and so mustn't be given an old one.
pub fn Command.needs_current_catalog(self) -> Bool {
  match self {
    :set(_) | :append | :seal | :offload(_) | :trim(_) => true
    :init(_) | :status | :read(_, _) | :recover(_, _) => false
  }
}

pub data RecoverOptions {
  store: Text?,  // the store's folder in COLD, if the catalog can't say and there are several
}

pub data OffloadOptions {
  all: Bool,            // also upload those that are too few to fill a bundle
  accept_damage: Bool,  // upload a damaged segment as it is, so that later ones can follow
}

pub data ReadOptions {
  numbers: Bool,  // begin each line with the record's number and a tab
}

// `last` is none for a range that runs to the end of the log.
pub data RecordRange { first: RecordNumber, last: RecordNumber? }
pub type RecordNumber = Size where it < 1 << 56

// A size such as 4096, 16K or 1.5G. A setting's is at least 1 byte, while `trim` may keep none.
pub data Amount<least> { bytes: Size } where bytes >= least

pub data PolicyOptions {
  budget: Amount<1>?,        // keep at most this much in local segments (1G at first)
  keep_free: Amount<1>?,     // leave this much of the local disk free (16M at first)
  segment_size: Amount<1>?,  // seal a segment at this size (8M at first)
  bundle_size: Amount<1>?,   // bundle segments until they reach this size (64M at first)
  part_size: Amount<1>?,     // upload this much in each request (8M at first)
  block_size: Amount<1>?,    // index a block of records of about this size (16K at first)
  request_price: u32?,       // what cold storage charges for a request (50000 at first)
  byte_price: u32?,          // what it charges for each byte moved (1 at first)
}

pub Options is cli.Cli { hot as "HOT", cold as "COLD", command as "COMMAND" }
pub OffloadOptions is cli.Cli
pub RecoverOptions is cli.Cli { store as "--store NAME" }
pub ReadOptions is cli.Cli { numbers as "-n --numbers" }

pub PolicyOptions is cli.Cli {
  budget as "--budget SIZE"
  keep_free as "--keep-free SIZE"
  segment_size as "--segment-size SIZE"
  bundle_size as "--bundle-size SIZE"
  part_size as "--part-size SIZE"
  block_size as "--block-size SIZE"
}

pub Amount<least> is Shown, FromText {
  misfit = if least == 0 {
    "must be a size, such as 0, 4096, 16K or 1.5G"
  } else {
    "must be a size of at least 1 byte, such as 4096, 16K or 1.5G"
  }

  fn text(self) -> Text { "{@bytes}" }

  fn read(text: Str) -> Amount<least>? {
    bytes = try Size.of(try settings.SizeBase.binary.parse_size(text))
    if bytes >= least { Amount { bytes } } else { none }
  }
}

spec fn spells(text: [u8], number: Int) -> Bool {
  not text.is_empty()
    and (every byte in text { '0' <= byte <= '9' })
    and value_of_digits(text, 10) == number
}

// The three ways to write a range: 7, 10-19 and 20-.
spec fn is_typed_as(range: RecordRange, text: [u8]) -> Bool {
  dash = text.find('-') else return spells(text, range.first) and range.last == range.first
  spells(text[..dash], range.first)
    and if range.last is some(last) {
      spells(text[dash + 1..], last) and range.first <= last
    } else {
      dash + 1 == text.size
    }
}

pub RecordRange is Shown, FromText {
  misfit = "must be a record's number or a range, such as 7, 10-19 or 20-"

  fn text(self) -> Text {
    if @last is some(last) { "{@first}-{last}" } else { "{@first}-" }
  }

  fn read(text: Str) -> RecordRange? {
    claim every range: RecordRange { (result == range) == is_typed_as(range, text.bytes) }

    (before, after) = text.cut('-')
    first = try RecordNumber.of(try before.parse_digits(10))
    if after == "" { return RecordRange { first, last: none } }
    last = try RecordNumber.of(try (after else before).parse_digits(10))
    if first <= last { RecordRange { first, last } } else { none }
  }
}

pub spec fn RecordRange.names(self, number: Int, record_count: Int) -> Bool {
  @first <= number and if @last is some(last) { number <= last } else { number < record_count }
}

// Fails if it names a record that doesn't exist. A range with no end may start just past the last
// record, so that a consumer can ask for whatever is new.
pub fn RecordRange.resolved(self, record_count: Size) -> Range {
  claim succeeds == if @last is some(last) { last < record_count } else { @first <= record_count }
  claim if succeeds {
    every number: Int {
      (result.first <= number < result.end) == @names(number, record_count)
    }
  }

  end = if @last is some(last) { last + 1 } else { max(@first, record_count) }
  if end > record_count { fail Failure.no_such_record(max(@first, record_count)) }
  Range { first: @first, end }
}

pub fn PolicyOptions.applied_to(self, policy: Policy) -> Policy {
  Policy {
    budget: @budget?.bytes else policy.budget,
    keep_free: @keep_free?.bytes else policy.keep_free,
    segment_size: @segment_size?.bytes else policy.segment_size,
    bundle_size: @bundle_size?.bytes else policy.bundle_size,
    part_size: @part_size?.bytes else policy.part_size,
    block_size: @block_size?.bytes else policy.block_size,
    prices: Prices {
      request: @request_price else policy.prices.request,
      byte: @byte_price else policy.prices.byte,
    },
  }
}
