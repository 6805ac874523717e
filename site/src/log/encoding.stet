// From a file's bytes to its text. No encoding but UTF-8 is guessed.

const hex_digits = "0123456789ABCDEF"

// A byte that isn't UTF-8 becomes its escape, such as "%E9", which is how a crawler would send it.
pub fn decode(bytes: [u8]) -> Text {
  claim if bytes.utf8() is some(text) { result == text }

  if bytes.utf8() is some(text) { return text }

  // In a browser, this is much quicker than a call of find_invalid_utf8 for each such byte.
  var decoded = List<u8>(), at = 0
  while at < bytes.size {
    if bytes.decode_char(at) is some((_, size)) {
      for byte in bytes[at..at + size] { decoded.push(byte) }
      at += size
    } else {
      decoded.push('%')
      decoded.push(hex_digits[bytes[at] / 16])
      decoded.push(hex_digits[bytes[at] % 16])
      at += 1
    }
  }

  decoded.into_text() else panic("only whole characters are left")
}
