// What's around a save's numbers: its version, and what shows whether it's intact. Later versions
// have to keep this layout, which SAVE-FORMAT.md gives.

import crc
import ../layout/refusal { Refusal }

const signature = "MANGASAV"
const version = 1
const header_size = 24
const checksum_size = 4

pub fn seal(numbers: [Int]) -> List<u8> {
  var bytes = copy signature.bytes
  bytes.put_le_i64(version)
  bytes.put_le_i64(8 * numbers.size)
  for number in numbers { bytes.put_le_i64(number) }
  bytes.put_le32(crc.crc32(0, bytes))
  bytes
}

pub fn unseal(bytes: [u8]) -> List<Int> fails Refusal {
  if not is_intact(bytes) { fail :damaged }
  (its_version, size) = (number_at(bytes, 8), number_at(bytes, 16))
  if its_version > version { fail :later_version }
  if its_version < 1 or size % 8 != 0 { fail :damaged }
  List.filled_by(size / 8, at => number_at(bytes, header_size + 8 * at))
}

fn is_intact(bytes: [u8]) -> Bool {
  end = bytes.size - checksum_size
  end >= header_size
    and bytes.starts_with(signature)
    and number_at(bytes, 16) == end - header_size
    and bytes.le32(end) == crc.crc32(0, bytes[..end])
}

fn number_at(bytes: [u8], at: Size) -> Int {
  require at + 8 <= bytes.size

  Int.wrap(bytes.load_le64(at))
}
