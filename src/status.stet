// Describes the catalog for the operator.
import printf
import ./catalog { Catalog }
import ./upload { Upload }

pub fn size_text(bytes: Int) -> Text { printf.format_size(bytes, :binary) }

fn line(label: Str, text: Str) -> Text { "{label.pad_end(11)}{text}\n" }

fn progress(upload: Upload) -> Text {
  parts = upload.digests.size
  match upload.stage {
    :sending(unsent) => "{parts - unsent.size} of {parts.with_noun("part", "parts")} sent"
    :assembled => "to be read back"
  }
}

// The record's stage, and what that means.
fn stage_of(catalog: Catalog, number: Size) -> (Text, Text) {
  if catalog.is_lost(number) { return ("lost", "no intact copy") }
  if catalog.segment_with(number) is none { return ("dropped", "in cold storage only") }
  if number < catalog.verified_end() { return ("verified", "in both places") }
  if catalog.upload is some(upload) and number < upload.records.end {
    return ("uploading", progress(upload))
  }

  (if number < catalog.open.first { "sealed" } else { "open" }, "local only")
}

// A line for each longest run of records that are at the same stage.
fn stages(catalog: Catalog) -> Text {
  var edges: List<Size> = [0, catalog.open.first, catalog.open.end]
  for segment in catalog.sealed { edges.extend([segment.first, segment.end]) }
  for range in catalog.lost { edges.extend([range.first, range.end]) }

  var text = "", first: Size = 0
  for end in edges.sorted() {
    (stage, detail) = stage_of(catalog, first)
    if end > first and (end == catalog.record_count() or stage_of(catalog, end).0 != stage) {
      text += line(stage, "{first}-{end - 1}, {detail}")
      first = end
    }
  }

  text
}

pub fn report(catalog: Catalog) -> Text {
  policy = catalog.policy
  segment_count = catalog.sealed.size + if catalog.open.is_empty() { 0 } else { 1 }
  segments = segment_count.with_noun("segment", "segments")
  in_cold = catalog.cold_bundles()
  bundles = in_cold.size.with_noun("bundle", "bundles")
  cold_size = in_cold.keys().sum(bundle => bundle.records.size)
  sizes = [
    ("segment", policy.segment_size),
    ("bundle", policy.bundle_size),
    ("part", policy.part_size),
    ("block", policy.block_size),
  ]

  line("records", "{catalog.record_count()}")
    + stages(catalog)
    + line("local", "{size_text(catalog.local_size())} in {segments}")
    + line("cold", "{size_text(cold_size)} in {bundles}")
    + line("space", "budget {size_text(policy.budget)}, keep free {size_text(policy.keep_free)}")
    + line("sizes", sizes.map(((name, size)) => "{name} {size_text(size)}").join(", "))
    + line("prices", "{policy.prices.request} a request, {policy.prices.byte} a byte")
}
