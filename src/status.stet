// Describes the catalog for the operator.
import printf
import ./catalog { Catalog }
import ./upload { Upload }

fn size_text(bytes: Int) -> Text { printf.format_size(bytes, :binary) }

fn line(label: Str, text: Str) -> Text { "{label.pad_end(11)}{text}\n" }

// A stage that has no records gets no line.
fn stage_line(stage: Str, first: Size, end: Size, detail: Str) -> Text {
  if first == end { "" } else { line(stage, "{first}-{end - 1}, {detail}") }
}

fn progress(upload: Upload) -> Text {
  parts = upload.digests.size
  match upload.stage {
    :sending(unsent) => "{parts - unsent.size} of {parts.with_noun("part", "parts")} sent"
    :assembled => "to be read back"
  }
}

fn stages(catalog: Catalog) -> Text {
  verified_end = catalog.verified_end()
  var text = stage_line("dropped", 0, catalog.first_local(), "in cold storage only")
  text += stage_line("verified", catalog.first_local(), verified_end, "in both places")
  if catalog.upload is some(upload) {
    text += stage_line("uploading", verified_end, upload.records.end, progress(upload))
  }

  bundled_end = catalog.upload?.records.end else verified_end
  text += stage_line("sealed", bundled_end, catalog.open.first, "local only")
  text + stage_line("open", catalog.open.first, catalog.open.end, "local only")
}

pub fn report(catalog: Catalog) -> Text {
  policy = catalog.policy
  segment_count = catalog.sealed.size + if catalog.open.is_empty() { 0 } else { 1 }
  segments = segment_count.with_noun("segment", "segments")
  bundles = catalog.bundles.size.with_noun("bundle", "bundles")
  cold_size = catalog.bundles.sum(bundle => bundle.records.size)
  sizes = [
    ("segment", policy.segment_size),
    ("bundle", policy.bundle_size),
    ("part", policy.part_size),
    ("block", policy.block_size),
  ]

  line("records", "{catalog.record_count()}")
    + stages(catalog)
    + line("local", "{size_text(catalog.local_size())} in {segments}")
    + line("cold", "{size_text(cold_size)} in {bundles}")
    + line("space", "budget {size_text(policy.budget)}, keep free {size_text(policy.keep_free)}")
    + line("sizes", sizes.map(((name, size)) => "{name} {size_text(size)}").join(", "))
    + line("prices", "{policy.prices.request} a request, {policy.prices.byte} a byte")
}
