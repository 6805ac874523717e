// A pattern picks out addresses, as in "moss.example/calendar/{n}/**". A family's shape is one, and
// so is an exclusion.
import ../log/page { Page }
import ../log/escapes

// A wildcard stands for a run of bytes. Its `regex` has to mean what `takes` and `may_be_empty` do,
// and to stop at a fragment.
table Wildcard | text: Str | regex: Str | may_be_empty: Bool {
  number       | `{n}`     | "[0-9]+"   | false
  name         | "*"       | "[^/?#]+"  | false
  value        | "*"       | "[^&#]*"   | true
  anything     | "**"      | "[^#]*"    | true
}

fn Wildcard.takes(self, byte: u8) -> Bool {
  match self {
    :number => byte.is_digit()
    :name => byte != '/' and byte != '?'
    :value => byte != '&'
    :anything => true
  }
}

type Piece = exact(Text) | wild(Wildcard)

// It doesn't keep how it was written, so all the spellings of a pattern are equal.
pub type Pattern {
  // This is none if the pattern is for every site.
  site: Text?,
  pieces: List<Piece>,
}

// Returns none unless the text starts with a site's name, or with `*` for every site. A site by
// itself means all of that site. A fragment is refused, since no page has one.
pub fn Pattern.read(written: Str) -> Pattern? {
  rest = try without_scheme(written.trim())
  (host, after_host) = rest.cut('/')
  if host.is_empty() or rest.bytes.any(byte => byte.is_space() or byte == '#') { return none }

  path = "/{after_host else "**"}"
  if host == "*" { return Pattern { site: none, pieces: read_pieces(path) } }
  if host.has('?') { return none }

  site = (try Page.read("https://{host}/")).site
  Pattern { site, pieces: read_pieces(path) }
}

// How it's listed and saved. Its escapes are tidy, as a family's are.
pub fn Pattern.text(self) -> Text {
  parts = @pieces.map(piece => match piece {
    :exact(text) => text
    :wild(wildcard) => "{wildcard.text}"
  })

  "{@site else "*"}{parts.join("")}"
}

// Returns none if there's a scheme, and it isn't the web's.
fn without_scheme(text: Str) -> Str? {
  (scheme, some(rest)) = text.cut_text("://") else return text
  if scheme.has('/') { return text }
  if scheme.lower_ascii() is "http" | "https" { rest } else { none }
}

fn read_pieces(path: Str) -> List<Piece> {
  var pieces = List<Piece>(), rest = path, is_in_query = false
  while not rest.is_empty() {
    if wildcard_at_start(rest, is_in_query) is some((wildcard, size)) {
      pieces.push(:wild(wildcard))
      rest = rest[size..]
      continue
    }

    end = min(rest.find('*') else rest.size, rest.find_bytes("\{n}") else rest.size)
    pieces.push(:exact(escapes.tidy(escapes.encode(rest[..end]))))
    if rest[..end].has('?') { is_in_query = true }
    rest = rest[end..]
  }

  pieces
}

fn wildcard_at_start(text: Str, is_in_query: Bool) -> (Wildcard, Int)? {
  if text.starts_with("**") { return (Wildcard.anything, 2) }
  if text.starts_with("\{n}") { return (Wildcard.number, 3) }
  if not text.starts_with("*") { return none }
  (if is_in_query { Wildcard.value } else { Wildcard.name }, 1)
}

// What a pattern means: it's for the page's site, and its pieces spell out the whole path.
pub spec fn Pattern.describes(self, page: Page) -> Bool {
  (@site is none or @site == page.site) and spells(@pieces, page.path.bytes, page.path.size)
}

// They have the same site and pieces, however they were written.
pub spec fn Pattern.means_the_same(self, other: Pattern) -> Bool {
  @site == other.site and @pieces == other.pieces
}

// Whether the path up to `end` can be cut into runs, one for each piece.
spec fn spells(pieces: [Piece], path: [u8], end: Int) -> Bool {
  last = pieces.last() else return end == 0
  end <= path.size and any start in 0..=end {
    spells(pieces[..pieces.size - 1], path, start) and stands_for(last, path, start, end)
  }
}

// This has its own words for the wildcards, so that a slip in their table can't change it too.
spec fn stands_for(piece: Piece, path: [u8], start: Int, end: Int) -> Bool {
  0 <= start <= end <= path.size and match piece {
    :exact(text) => path[start..end] == text.bytes
    :wild(:number) => start < end and every at in start..end { '0' <= path[at] <= '9' }
    :wild(:name) => start < end and every at in start..end { path[at] != '/' and path[at] != '?' }
    :wild(:value) => every at in start..end { path[at] != '&' }
    :wild(:anything) => true
  }
}

spec fn ascends(positions: [Int], limit: Int) -> Bool {
  every later in 0..positions.size {
    0 <= positions[later] <= limit
      and every earlier in 0..later { positions[earlier] < positions[later] }
  }
}

// This follows every way to match at once, so no pattern can make it backtrack for long.
pub fn Pattern.matches(self, page: Page) -> Bool {
  claim result == @describes(page)

  if @site is some(site) and site != page.site { return false }
  path = page.path.bytes
  var ends: List<Int> = [0]
  for done, piece in @pieces {
    invariant every end in 0..=path.size { ends.has(end) == spells(@pieces[..done], path, end) }

    ends = match piece {
      :exact(text) => text_ends(text, path, ends)
      :wild(wildcard) => wildcard.ends(path, ends)
    }
  }

  ends.last() == path.size
}

// Every position where the text ends, if it begins at one of `starts`.
fn text_ends(text: Text, path: [u8], starts: [Int]) -> List<Int> {
  proved require ascends(starts, path.size)
  claim ascends(result, path.size)
  claim every end in 0..=path.size {
    result.has(end) == any start in starts { stands_for(:exact(text), path, start, end) }
  }

  starts.filter(at => path[at..].starts_with(text)).map(at => at + text.size)
}

// Every position where the wildcard can end, if it begins at one of `starts`.
fn Wildcard.ends(self, path: [u8], starts: [Int]) -> List<Int> {
  proved require ascends(starts, path.size)
  claim ascends(result, path.size)
  claim every end in 0..=path.size {
    result.has(end) == any start in starts { stands_for(:wild(self), path, start, end) }
  }

  var ends = List<Int>()
  for done, start in starts {
    invariant every end in 0..=path.size {
      ends.has(end) == any it in starts[..done] { stands_for(:wild(self), path, it, end) }
    }

    if @may_be_empty and (ends.last() else -1) < start { ends.push(start) }

    // An earlier start has already covered the run as far as the last end.
    var at = max(start, ends.last() else 0)
    while at < path.size and @takes(path[at]) {
      invariant ascends(ends, at) and start <= at <= path.size
      invariant every it in start..at { @takes(path[it]) }
      invariant every end in 0..=path.size {
        ends.has(end)
          == ((any it in starts[..done] { stands_for(:wild(self), path, it, end) })
            or (end <= at and stands_for(:wild(self), path, start, end)))
      }

      at += 1
      ends.push(at)
    }
  }

  ends
}

// A regular expression for the same addresses, in each way that a crawler may spell them.
pub fn Pattern.regex(self) -> Text {
  host = @site.map(site => site_regex(site)) else "[^/?#]+"
  "^{in_any_case("https")}?://{host}{path_regex(@pieces)}(#.*)?$"
}

fn site_regex(site: Str) -> Text {
  "([^/?#]*@)?({in_any_case("www.")})*{in_any_case(site)}" + `\.?(:[0-9]*)?`
}

// An address may leave out the slash after its host, if nothing or only a query follows that. The
// first piece is exact, and begins with that slash.
fn path_regex(pieces: [Piece]) -> Text {
  if pieces[0] is :exact(text) and text.starts_with("/?") { return "/?{plain_regex(pieces)[1..]}" }
  if pieces[0] != :exact("/") { return plain_regex(pieces) }

  rest = pieces[1..]
  open_count = rest.find_where(piece => piece != :wild(:anything)) else rest.size
  after = rest[open_count..]
  may_be_bare = after.is_empty() or (after[0] is :exact(text) and text.starts_with("?"))
  start = match (open_count > 0, may_be_bare) {
    (false, false) => "/"
    (false, true) => "/?"
    (true, false) => "[/?][^#]*"
    (true, true) => "([/?][^#]*)?"
  }

  "{start}{plain_regex(after)}"
}

fn plain_regex(pieces: [Piece]) -> Text {
  parts = pieces.map(piece => match piece {
    :exact(text) => text_regex(text)
    :wild(wildcard) => "{wildcard.regex}"
  })

  parts.join("")
}

// Takes each spelling that's tidied to this text.
fn text_regex(text: Str) -> Text {
  var regex = "", rest = text
  while not rest.is_empty() {
    (size, part) = if escapes.first_unescaped(rest) is some(plain) {
      (3 * plain.size, "({escape(plain)}|{in_any_case(rest[..3 * plain.size])})")
    } else if escapes.starts_with_escape(rest) {
      (3, in_any_case(rest[..3]))
    } else {
      end = 1 + (rest.bytes[1..].find('%') else rest.size - 1)
      (end, escape(rest[..end]).replace("~", "(~|%7[Ee])"))
    }

    regex.add(part)
    rest = rest[size..]
  }

  regex
}

// Engines share no way to ignore case in just a part, so this spells out both.
fn in_any_case(text: Str) -> Text {
  var regex = ""
  for char in text.chars {
    (upper, lower) = ("{char}".upper_ascii(), "{char}".lower_ascii())
    regex.add(if upper == lower { escape(lower) } else { "[{upper}{lower}]" })
  }

  regex
}

fn escape(text: Str) -> Text {
  var escaped = ""
  for char in text.chars {
    if `\.+*?()[]{}|^$`.contains("{char}") { escaped.push('\\') }
    escaped.push_char(char)
  }

  escaped
}
