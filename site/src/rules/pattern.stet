// A pattern picks out addresses, as in "moss.example/calendar/{n}/**". A family's shape is one, and
// so is an exclusion. This file reads and writes its text.
import ../log/escapes
import ../log/page { Page }

part pattern_matching, pattern_regex

// A wildcard stands for a run of bytes. A `*` is a name in the path, and a value in the query.
table Wildcard | text: Str | may_be_empty: Bool {
  number       | `{n}`     | false
  name         | "*"       | false
  value        | "*"       | true
  anything     | "**"      | true
}

fn Wildcard.takes(self, byte: u8) -> Bool {
  match self {
    :number => byte.is_digit()
    :name => byte != '/' and byte != '?'
    :value => byte != '&'
    :anything => true
  }
}

type Piece = exact(Text) | wild(Wildcard)

// It doesn't keep how it was written, so all the spellings of a pattern are equal.
pub type Pattern {
  // This is none if the pattern is for every site.
  site: Text?,
  pieces: List<Piece>,
}

// They have the same site and pieces, however they were written.
pub spec fn Pattern.means_the_same(self, other: Pattern) -> Bool {
  @site == other.site and @pieces == other.pieces
}

// Returns none unless the text starts with a site's name, or with `*` for every site. A site by
// itself means all of that site. A fragment is refused, since no page has one.
pub fn Pattern.read(written: Str) -> Pattern? {
  rest = try without_scheme(written.trim())
  (host, after_host) = rest.cut('/')
  if host.is_empty() or rest.bytes.any(byte => byte.is_space() or byte == '#') { return none }

  path = "/{after_host else "**"}"
  if host == "*" { return Pattern { site: none, pieces: read_pieces(path) } }
  if host.has('?') { return none }

  site = (try Page.read("https://{host}/")).site
  Pattern { site, pieces: read_pieces(path) }
}

// How it's listed and saved. Its escapes are tidy, as a family's are.
pub fn Pattern.text(self) -> Text {
  "{@site else "*"}{@pieces.map(piece => piece.text()).join("")}"
}

fn Piece.text(self) -> Text {
  match self {
    :exact(text) => text
    :wild(wildcard) => "{wildcard.text}"
  }
}

pub data Run { text: Text, is_wild: Bool }

// Cuts the text of a pattern, or of its path, into the runs that are and aren't wildcards, to be
// shown. Stars that touch are one run, as the eye takes them to be.
pub fn runs_of(written: Str) -> List<Run> {
  var runs = List<Run>()
  for piece in cut_at_wildcards(written) {
    text = piece.text()
    if text.starts_with("*") and runs.last() is some(last) and last.text.ends_with("*") {
      runs[runs.size - 1].text.add(text)
    } else {
      runs.push(Run { text, is_wild: piece is :wild(_) })
    }
  }

  runs
}

// Returns none if there's a scheme, and it isn't the web's.
fn without_scheme(text: Str) -> Str? {
  (scheme, some(rest)) = text.cut_text("://") else return text
  if scheme.has('/') { return text }
  if scheme.lower_ascii() is "http" | "https" { rest } else { none }
}

fn read_pieces(path: Str) -> List<Piece> {
  cut_at_wildcards(path).map(piece => match piece {
    :exact(text) => Piece.exact(escapes.tidy(escapes.encode(text)))
    :wild(_) => piece
  })
}

// What's between the wildcards is left as it's written.
fn cut_at_wildcards(written: Str) -> List<Piece> {
  var pieces = List<Piece>(), rest = written, is_in_query = false
  while not rest.is_empty() {
    if wildcard_at_start(rest, is_in_query) is some((wildcard, size)) {
      pieces.push(:wild(wildcard))
      rest = rest[size..]
      continue
    }

    end = min(rest.find('*') else rest.size, rest.find_bytes("\{n}") else rest.size)
    pieces.push(:exact(rest[..end]))
    if rest[..end].has('?') { is_in_query = true }
    rest = rest[end..]
  }

  pieces
}

fn wildcard_at_start(text: Str, is_in_query: Bool) -> (Wildcard, Int)? {
  if text.starts_with("**") { return (Wildcard.anything, 2) }
  if text.starts_with("\{n}") { return (Wildcard.number, 3) }
  if not text.starts_with("*") { return none }
  (if is_in_query { Wildcard.value } else { Wildcard.name }, 1)
}
