// A line that shows whether it has been damaged: a checksum, a space and some JSON.
import crc

pub fn line(json: Str) -> List<u8> { concat([checksum(json), " ", json, "\n"]) }

// Returns none if the line is damaged or incomplete.
pub fn body(sealed: [u8]) -> Str? {
  (sum, rest) = (try sealed.strip_suffix("\n")).cut(' ')
  json = try rest
  if sum != checksum(json).bytes { return none }
  json.utf8()
}

pub fn checksum(json: [u8]) -> Text { crc.crc32(0, json).hex(8) }
