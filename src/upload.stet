// A bundle on its way to cold storage.
import sha256 { Sha256 }
import ./catalog { Bundle, Extent }
import ./policy { ByteCount }

pub type Digest = [u8; 32]

pub type Stage =
  | sending(unsent: List<Size>)  // once no parts are left, they're ready to be assembled
  | assembled                    // the object exists, but hasn't been read back

// The digests are taken from the same bytes whose checksums were tested for the index. So damage
// after that is caught, whether it happens on the local disk, on the way or in cold storage.
pub data Upload {
  records: Extent,
  fingerprint: u64,
  part_size: ByteCount,
  digests: List<Digest>,
  stage: Stage,
} where digests.size == (records.size + part_size - 1) / part_size

pub fn Upload.bundle(self) -> Bundle { Bundle { records: @records, fingerprint: @fingerprint } }

pub fn Upload.object_name(self) -> Text { @bundle().object_name() }

pub fn Upload.all_parts(self) -> List<Size> { List.filled_by(@digests.size, part => part) }

pub fn Upload.offset_of(self, part: Size) -> Size { part * @part_size }

pub fn Upload.size_of(self, part: Size) -> Size {
  min(@part_size, @records.size - @offset_of(part))
}

// Hashes a bundle's parts as its segments go by. A part may span several segments.
pub type PartHasher {
  part_size: ByteCount,
  digests: List<Digest> = [],
  current: Sha256 = Sha256.new(),
}

pub fn PartHasher.new(part_size: ByteCount) -> PartHasher { PartHasher { part_size } }

pub fn PartHasher.add(edit self, bytes: [u8]) {
  var rest = bytes
  while not rest.is_empty() {
    piece = rest.first_items(@part_size - @current.size())
    @current.add(piece)
    rest = rest[piece.size..]
    if @current.size() == @part_size { @end_part() }
  }
}

fn PartHasher.end_part(edit self) {
  @digests.push(@current.digest())
  @current = Sha256.new()
}

// Returns the upload of the bytes that were added, with every part still to be sent.
pub fn PartHasher.into_upload(take self, records: Extent) -> Upload {
  if @current.size() > 0 { @end_part() }
  unsent: List<Size> = List.filled_by(@digests.size, part => part)
  var whole = Sha256.new()
  for digest in @digests { whole.add(digest) }
  fingerprint = whole.digest().be64(0) else panic("a digest has 32 bytes")
  Upload { records, fingerprint, part_size: @part_size, digests: @digests, stage: :sending(unsent) }
}
