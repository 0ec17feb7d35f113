// What's around a save's numbers: its version, and what shows whether it's intact. Later versions
// have to keep this layout, which SAVE-FORMAT.md gives.

import crc

const signature = "MANGASAV"
const version = 1

pub fn seal(numbers: [Int]) -> List<u8> {
  var bytes = copy signature.bytes
  bytes.put_le_i64(version)
  bytes.put_le_i64(8 * numbers.size)
  for number in numbers { bytes.put_le_i64(number) }
  bytes.put_le32(crc.crc32(0, bytes))
  bytes
}
