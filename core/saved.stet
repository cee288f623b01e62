// The saved form of a tree. Its numbers are little-endian.
//
//   8 bytes   "lifetree"
//   4 bytes   the format's version, which is 1
//   8 bytes   the number of parentheses
//   8n bytes  the parentheses, lowest bit first, with 1 for an open, and padded with zeros to a word
//   4 bytes   the CRC-32C of all that comes before
//
// The index isn't saved. It's quick to rebuild, and then no file can hold one that's wrong.

import crc

import ./model
import ./parens { Parens }
import ./refusal { Refusal }

const magic = "lifetree"
const version = 1
const version_at = 8
const size_at = 12
const words_at = 20
const checksum_size = 4

// The bytes have the form above. The parentheses needn't be balanced.
pub spec fn is_intact(bytes: [u8]) -> Bool {
  opaque

  bytes.size == 24 + 8 * ((saved_size(bytes) + 63) / 64)
    and bytes[..8] == "lifetree".bytes
    and bytes.le32(8) == 1
    and model.ends_at(saved_words(bytes), saved_size(bytes))
    and bytes.le32(bytes.size - 4) == crc.crc32c_of(0, bytes[..bytes.size - 4])
}

pub spec fn saved_text(bytes: [u8]) -> [u8] { model.text(saved_words(bytes), saved_size(bytes)) }

spec fn saved_size(bytes: [u8]) -> Int { bytes.le64(12) else 0 }

spec fn saved_words(bytes: [u8]) -> [u64] {
  opaque

  claim result.size == max((bytes.size - 24) / 8, 0)
  claim every number in 0..result.size { result[number] == bytes.load_le64(20 + 8 * number) }

  range_list(0, (bytes.size - 24) / 8).map(number => bytes.le64(20 + 8 * number) else 0)
}

pub proof fn no_part_is_intact(bytes: [u8], end: Int) {
  require is_intact(bytes), 0 <= end < bytes.size
  claim not is_intact(bytes[..end])
}

// Writes `size` parentheses. Any words after those that hold them are left out.
pub fn encode(words: [u64], size: Size) -> List<u8> {
  require size <= 64 * words.size
  proved require model.ends_at(words, size)
  claim is_intact(result) and saved_text(result) == model.text(words, size)

  used = words[..size.ceil_div(64)]
  var bytes = List<u8>()
  bytes.reserve_exact(words_at + 8 * used.size + checksum_size)
  bytes.extend(magic)
  bytes.put_le32(version)
  bytes.put_le64(u64(size))
  for number, bits in used {
    invariant bytes.size == words_at + 8 * number
    invariant bytes[..8] == magic.bytes and bytes.le32(8) == 1 and saved_size(bytes) == size
    invariant every done in 0..number { bytes.load_le64(words_at + 8 * done) == used[done] }

    bytes.put_le64(bits)
  }

  spec body = bytes
  bytes.put_le32(crc.crc32c(0, bytes))
  prove bytes[..bytes.size - 4] == body
  prove saved_words(bytes) == used
  proof model.without_padding(words, used, size)

  bytes
}

// The parentheses that it returns may not be balanced.
pub fn decode(bytes: [u8]) -> Parens fails Refusal {
  claim never panics
  claim succeeds == is_intact(bytes)
  claim if succeeds { result.text() == saved_text(bytes) }

  if not bytes.starts_with(magic) {
    fail if magic.bytes.starts_with(bytes) { :truncated } else { :not_a_saved_tree }
  }

  found_version = bytes.le32(version_at) else fail :truncated
  if found_version != version { fail :unknown_version(found_version) }

  // The size is compared with the input's before any memory is set aside for it.
  size = bytes.le64(size_at) else fail :truncated
  checksum_at = words_at + 8 * Int(size.ceil_div(64))
  if checksum_at > bytes.size - checksum_size { fail :truncated }
  if checksum_at < bytes.size - checksum_size { fail :trailing_bytes }
  if bytes.load_le32(checksum_at) != crc.crc32c(0, bytes[..checksum_at]) { fail :damaged }

  words = bytes[words_at..checksum_at].load_le64s(bits => bits)
  Parens.of_words(words, Int(size)) else fail :damaged
}
