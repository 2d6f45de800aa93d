// The command line.
import cli
import settings
import ./policy { ByteCount, Policy }

// Keeps a log whose older segments move to slow bulk storage.
pub data Options {
  hot: cli.File,  // the store's folder on the local disk
  command: Command,
}

pub type Command =
  | init(PolicyOptions)  // make an empty store
  | append               // add each line of standard input as a record
  | seal                 // close the open segment

// A size such as 4096, 16K or 1.5G.
pub data Amount { bytes: ByteCount }

pub data PolicyOptions {
  segment_size: Amount?,  // seal a segment at this size (8M at first)
}

pub Options is cli.Cli { hot as "HOT", command as "COMMAND" }
pub PolicyOptions is cli.Cli { segment_size as "--segment-size SIZE" }

pub Amount is Shown, FromText {
  misfit = "must be a size of at least 1 byte, such as 4096, 16K or 1.5G"

  fn text(self) -> Text { "{@bytes}" }

  fn read(text: Str) -> Amount? {
    Amount { bytes: try ByteCount.of(try settings.SizeBase.binary.parse_size(text)) }
  }
}

pub fn PolicyOptions.applied_to(self, policy: Policy) -> Policy {
  Policy { segment_size: @segment_size?.bytes else policy.segment_size }
}
