type PartSize = Int where 1 <= it <= 9

test "the parts make up the bundle, wherever its segments end" (
  segments: List<List<u8>>,
  part_size: PartSize,
) {
  var hasher = PartHasher(part_size), whole = List<u8>()
  for segment in segments {
    hasher.add(segment)
    whole.extend(segment)
  }

  upload = hasher.into_upload(Extent { first: 0, end: 1, size: whole.size }, salt: [])
  var rebuilt = List<u8>()
  for part in upload.all_parts() {
    bytes = whole[upload.offset_of(part)..][..upload.size_of(part)]
    expect upload.digests[part] == sha256.sha256(bytes)
    rebuilt.extend(bytes)
  }

  expect rebuilt == whole
}
