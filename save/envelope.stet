// What's around a save's numbers: its version, and what shows whether it's intact. Later versions
// have to keep this layout, which SAVE-FORMAT.md gives.

import crc
import ../layout/refusal { Refusal }

const signature = "MANGASAV"
const version = 1
const header_size = 24
const checksum_size = 4

pub fn seal(numbers: [Int]) -> List<u8> {
  claim holds(result, numbers)

  var bytes = copy signature.bytes
  bytes.put_le_i64(version)
  bytes.put_le_i64(8 * numbers.size)
  for at, number in numbers {
    invariant bytes.size == header_size + 8 * at and has_header(bytes, numbers.size)
    invariant every k in 0..at { number_at(bytes, header_size + 8 * k) == numbers[k] }

    bytes.put_le_i64(number)
  }

  bytes.put_le32(crc.crc32(0, bytes))
  bytes
}

pub fn unseal(bytes: [u8]) -> List<Int> fails Refusal {
  claim if succeeds { holds(bytes, result) }
  claim every numbers: List<Int> {
    if holds(bytes, numbers) { succeeds and result == numbers }
  }

  if not is_intact(bytes) { fail :damaged }
  (its_version, size) = (number_at(bytes, 8), number_at(bytes, 16))
  if its_version > version { fail :later_version }
  if its_version < 1 or size % 8 != 0 { fail :damaged }
  List.filled_by(size / 8, at => number_at(bytes, header_size + 8 * at))
}

// The bytes are an intact save of this version, with these contents.
pub spec fn holds(bytes: [u8], numbers: [Int]) -> Bool {
  end = header_size + 8 * numbers.size
  bytes.size == end + checksum_size
    and has_header(bytes, numbers.size)
    and every k in 0..numbers.size { number_at(bytes, header_size + 8 * k) == numbers[k] }
    and bytes.le32(end) == crc.crc32(0, bytes[..end])
}

spec fn has_header(bytes: [u8], count: Int) -> Bool {
  bytes.size >= header_size
    and bytes.starts_with(signature)
    and number_at(bytes, 8) == version
    and number_at(bytes, 16) == 8 * count
}

fn is_intact(bytes: [u8]) -> Bool {
  end = bytes.size - checksum_size
  end >= header_size
    and bytes.starts_with(signature)
    and number_at(bytes, 16) == end - header_size
    and bytes.le32(end) == crc.crc32(0, bytes[..end])
}

fn number_at(bytes: [u8], at: Size) -> Int {
  require at + 8 <= bytes.size

  Int.wrap(bytes.load_le64(at))
}
