// Everything that the store saves is in blocks: a value's bytes, followed by their checksum.
import bytes { Bytes }
import crc
import ./damage { Damaged }

pub const checksum_size = 4

pub fn encode<T: Bytes<bytes.Anywhere>>(value: T) -> List<u8> {
  var block = bytes.encode(value)
  block.put_le32(crc.crc32c(0, block))
  block
}

// `file` is where the block came from.
pub fn decode<T: Bytes<bytes.Anywhere> + Owned>(block: [u8], file: Str) -> T {
  end = block.size - checksum_size
  if end < 0 or block.le32(end) != crc.crc32c(0, block[..end]) { fail Damaged { file } }
  bytes.try_decode<T>(block[..end]) else fail Damaged { file }
}
