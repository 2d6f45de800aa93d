// A bundle on its way to cold storage.
import sha256 { Sha256 }
import ./catalog { Bundle, Extent }
import ./policy { ByteCount }

pub type Digest = [u8; 32]

pub type Stage =
  | sending(unsent: List<Size>)  // once no parts are left, they're ready to be assembled
  | assembled                    // the object exists, but hasn't been read back

// The digests are taken from the same bytes whose checksums were tested for the index. So damage
// after that is caught, whether it happens on the local disk, on the way or in cold storage.
pub data Upload {
  records: Extent,
  fingerprint: u64,
  part_size: ByteCount,
  digests: List<Digest>,
  stage: Stage,
  is_intact: Bool = false,  // known to have no damaged record
} where digests.size == (records.size + part_size - 1) / part_size

pub fn Upload.bundle(self) -> Bundle { Bundle { records: @records, fingerprint: @fingerprint } }

pub fn Upload.object_name(self) -> Text {
  claim result == Bundle { records: @records, fingerprint: @fingerprint }.object_name()

  @bundle().object_name()
}

pub fn Upload.all_parts(self) -> List<Size> { List.filled_by(@digests.size, part => part) }

pub fn Upload.offset_of(self, part: Size) -> Size { part * @part_size }

pub fn Upload.size_of(self, part: Size) -> Size {
  min(@part_size, @records.size - @offset_of(part))
}

spec fn are_digests_of(digests: [Digest], contents: [u8], part_size: Int) -> Bool {
  every part, digest in digests {
    from = part * part_size
    to = min(from + part_size, contents.size)
    0 <= from < to and digest == sha256.sha256_of(contents[from..to])
  }
}

pub spec fn Upload.has_digests_of(self, contents: [u8]) -> Bool {
  contents.size == @records.size and are_digests_of(@digests, contents, @part_size)
}

// Hashes a bundle's parts as its segments go by. A part may span several segments.
pub type PartHasher {
  part_size: ByteCount,
  digests: List<Digest> = [],
  current: Sha256 = Sha256.new(),
  pub readonly added: ProofOnly<List<u8>> = proof_only([]),
}
  claim @digests.size * @part_size <= @added.size < (@digests.size + 1) * @part_size
  claim are_digests_of(@digests, @added, @part_size)
  claim @current.has_input(@added[@digests.size * @part_size..])

pub fn PartHasher.new(part_size: ByteCount) -> PartHasher { PartHasher { part_size } }

pub fn PartHasher.add(edit self, bytes: [u8]) {
  claim @added == old @added + bytes

  var rest = bytes
  while not rest.is_empty() {
    piece = rest.first_items(@part_size - @current.size())
    @add_to_part(piece)
    rest = rest[piece.size..]
  }
}

fn PartHasher.add_to_part(edit self, piece: [u8]) {
  proved require @current.size() + piece.size <= @part_size
  claim @added == old @added + piece

  spec begun = @added[@digests.size * @part_size..]
  @current.add(piece)
  @added = proof_only(@added + piece)
  prove @added[@digests.size * @part_size..] == begun + piece
  if @current.size() < @part_size { return }

  @digests.push(@current.digest())
  @current = Sha256.new()
}

// Returns the upload of the bytes that were added, with every part still to be sent.
pub fn PartHasher.into_upload(take self, records: Extent, salt: [u8]) -> Upload {
  claim result.records == records
  claim if old @added.size == records.size { result.has_digests_of(old @added) }

  if @current.size() > 0 { @digests.push(@current.digest()) }
  unsent: List<Size> = List.filled_by(@digests.size, part => part)
  var whole = Sha256.new()
  whole.add(salt)
  for digest in @digests { whole.add(digest) }
  fingerprint = whole.digest().be64(0) else panic("a digest has 32 bytes")
  Upload { records, fingerprint, part_size: @part_size, digests: @digests, stage: :sending(unsent) }
}
