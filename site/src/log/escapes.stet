// The percent-escapes in a path or a query, which sites and crawlers write in several ways.
import url

// Escapes what an address can't hold as it is, such as "é" or a space. A percent sign is left
// alone.
pub fn encode(text: Str) -> Text {
  repaired = url.repair("/?{text}/") else return text
  repaired[2..repaired.size - 1]
}

// Puts each escape in capitals, and a tilde as itself.
pub fn tidy(path: Str) -> Text {
  var tidied = "", rest = path
  while rest.find('%') is some(at) {
    size = if starts_with_escape(rest[at..]) { 3 } else { 1 }
    escape = rest[at..at + size].upper_ascii()
    tidied.add(rest[..at])
    tidied.add(if escape == "%7E" { "~" } else { escape })
    rest = rest[at + size..]
  }

  tidied + rest
}

// The character whose escapes begin this tidy text, if a log may also have it unescaped.
pub fn first_unescaped(text: Str) -> Text? {
  for size in 3..=min(text.size, 12) by 3 {
    escaped = text.first_bytes(size)
    plain = escaped.percent_decode() else continue
    return if plain != escaped and plain.char_count() == 1 and encode(plain) == escaped {
      plain
    } else {
      none
    }
  }

  none
}

pub fn starts_with_escape(text: Str) -> Bool {
  text.size >= 3 and text[0] == '%' and text.bytes[1..3].all(byte => byte.to_digit(16) is not none)
}
