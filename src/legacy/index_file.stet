// An index file is a signature, a Collection in Stet's binary format, and a CRC-32C of both.
import bytes
import crc
import ./collection { Collection }
import ../answers { Damaged }

pub const signature = "revsearch index\n"
const checksum_size = 4

pub data NotAnIndex {}

NotAnIndex is Shown {
  fn text(self) -> Text { "this isn't an index" }
}

pub fn encode(saved: Collection) -> List<u8> {
  var file = copy signature.bytes
  bytes.encode_to(saved, edit file)
  file.put_le32(crc.crc32c(0, file))
  file
}

pub fn decode(file: [u8]) -> Collection {
  if not file.starts_with(signature) { fail NotAnIndex {} }
  end = file.size - checksum_size
  body = file.slice(signature.size, end) else fail Damaged {}
  if file.le32(end) != crc.crc32c(0, file[..end]) { fail Damaged {} }
  bytes.try_decode<Collection>(body) else fail Damaged {}
}
