// The regular expression that a pattern is downloaded as.
part of pattern

// A regular expression for the same addresses, in each way that a crawler may spell them.
pub fn Pattern.regex(self) -> Text {
  host = @site.map(site => site_regex(site)) else "[^/?#]+"
  "^{in_any_case("https")}?://{host}{path_regex(@pieces)}(#.*)?$"
}

fn site_regex(site: Str) -> Text {
  "([^/?#]*@)?({in_any_case("www.")})*{in_any_case(site)}" + `\.?(:[0-9]*)?`
}

// An address may leave out the slash after its host, if nothing or only a query follows that. The
// first piece is exact, and begins with that slash.
fn path_regex(pieces: [Piece]) -> Text {
  if pieces[0] is :exact(text) and text.starts_with("/?") { return "/?{plain_regex(pieces)[1..]}" }
  if pieces[0] != :exact("/") { return plain_regex(pieces) }

  rest = pieces[1..]
  open_count = rest.find_where(piece => piece != :wild(:anything)) else rest.size
  after = rest[open_count..]
  may_be_bare = after.is_empty() or (after[0] is :exact(text) and text.starts_with("?"))
  start = match (open_count > 0, may_be_bare) {
    (false, false) => "/"
    (false, true) => "/?"
    (true, false) => "[/?][^#]*"
    (true, true) => "([/?][^#]*)?"
  }

  "{start}{plain_regex(after)}"
}

fn plain_regex(pieces: [Piece]) -> Text {
  parts = pieces.map(piece => match piece {
    :exact(text) => text_regex(text)
    :wild(wildcard) => "{wildcard_regex(wildcard)}"
  })

  parts.join("")
}

// Each has to mean what the wildcard's `takes` and `may_be_empty` do, and to stop at a fragment.
table wildcard_regex(wildcard: Wildcard) -> Str {
  :number   => "[0-9]+"
  :name     => "[^/?#]+"
  :value    => "[^&#]*"
  :anything => "[^#]*"
}

// Takes each spelling that's tidied to this text.
fn text_regex(text: Str) -> Text {
  var regex = "", rest = text
  while not rest.is_empty() {
    (size, part) = if escapes.first_unescaped(rest) is some(plain) {
      (3 * plain.size, "({escape(plain)}|{in_any_case(rest[..3 * plain.size])})")
    } else if escapes.starts_with_escape(rest) {
      (3, in_any_case(rest[..3]))
    } else {
      end = 1 + (rest.bytes[1..].find('%') else rest.size - 1)
      (end, escape(rest[..end]).replace("~", "(~|%7[Ee])"))
    }

    regex.add(part)
    rest = rest[size..]
  }

  regex
}

// Engines share no way to ignore case in just a part, so this spells out both.
fn in_any_case(text: Str) -> Text {
  var regex = ""
  for char in text.chars {
    (upper, lower) = ("{char}".upper_ascii(), "{char}".lower_ascii())
    regex.add(if upper == lower { escape(lower) } else { "[{upper}{lower}]" })
  }

  regex
}

fn escape(text: Str) -> Text {
  var escaped = ""
  for char in text.chars {
    if `\.+*?()[]{}|^$`.contains("{char}") { escaped.push('\\') }
    escaped.push_char(char)
  }

  escaped
}
