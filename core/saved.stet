// The saved form of a tree. Its numbers are little-endian.
//
//   8 bytes   "lifetree"
//   4 bytes   the format's version, which is 1
//   8 bytes   the number of parentheses
//   8n bytes  the parentheses, lowest bit first, with 1 for an open, and padded with zeros to a word
//   4 bytes   the CRC-32C of all that comes before
//
// The index isn't saved. It's quick to rebuild, and then no file can hold one that's wrong.

import crc

import ./parens { Parens }
import ./refusal { Refusal }

const magic = "lifetree"
const version = 1
const version_at = 8
const size_at = 12
const words_at = 20
const checksum_size = 4

// Writes `size` parentheses. Any words after those that hold them are left out.
pub fn encode(words: [u64], size: Size) -> List<u8> {
  used = words[..size.ceil_div(64)]
  var bytes = List<u8>()
  bytes.reserve_exact(words_at + 8 * used.size + checksum_size)
  bytes.extend(magic)
  bytes.put_le32(version)
  bytes.put_le64(u64(size))
  for bits in used { bytes.put_le64(bits) }
  bytes.put_le32(crc.crc32c(0, bytes))
  bytes
}

// The parentheses that it returns may not be balanced.
pub fn decode(bytes: [u8]) -> Parens fails Refusal {
  claim never panics

  // What's accepted is exactly as long as its header says, so no shorter part of it is accepted.
  claim if succeeds {
    bytes.size == 24 + 8 * result.words.size and bytes.le64(12) == u64(result.size)
  }

  if not bytes.starts_with(magic) {
    fail if magic.bytes.starts_with(bytes) { :truncated } else { :not_a_saved_tree }
  }

  found_version = bytes.le32(version_at) else fail :truncated
  if found_version != version { fail :unknown_version(found_version) }

  // The size is compared with the input's before any memory is set aside for it.
  size = bytes.le64(size_at) else fail :truncated
  checksum_at = words_at + 8 * Int(size.ceil_div(64))
  if checksum_at > bytes.size - checksum_size { fail :truncated }
  if checksum_at < bytes.size - checksum_size { fail :trailing_bytes }
  if bytes.load_le32(checksum_at) != crc.crc32c(0, bytes[..checksum_at]) { fail :damaged }

  words = bytes[words_at..checksum_at].load_le64s(bits => bits)
  Parens.of_words(words, Int(size)) else fail :damaged
}
