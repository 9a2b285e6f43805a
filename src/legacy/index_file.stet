// The first release's file is a signature, a Collection in Stet's binary format, and a CRC-32C of
// both.
import bytes
import crc
import ./collection { Collection }
import ../answers { Damaged }

pub const signature = "revsearch index\n"
const checksum_size = 4

// The caller has checked the signature.
pub fn decode(file: [u8]) -> Collection {
  end = file.size - checksum_size
  body = file.slice(signature.size, end) else fail Damaged {}
  if file.le32(end) != crc.crc32c(0, file[..end]) { fail Damaged {} }
  bytes.try_decode<Collection>(body) else fail Damaged {}
}
