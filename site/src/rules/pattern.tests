fn is_match(pattern: Str, url: Str) -> Bool {
  (Pattern.read(pattern) else panic("a pattern")).matches(Page.read(url) else panic("a URL"))
}

expect is_match(`a.example/cal/{n}`, "http://www.a.example:8080/cal/2031")
expect not is_match(`a.example/cal/{n}`, "https://a.example/cal/2031/5")
expect not is_match(`a.example/cal/{n}`, "https://b.a.example/cal/2031")
expect not is_match("a.example/posts/*", "https://a.example/posts/")
expect not is_match("a.example/posts/*", "https://a.example/posts/ferns?print")
expect is_match("a.example/in?to=*&id=*", "https://a.example/in?to=/x/y?z&id=")
expect not is_match("a.example/in?to=*", "https://a.example/in?to=x&id=1")
expect is_match("*/**sid=**", "https://b.example/forum/view?t=1&sid=9")
expect is_match("A.example", "https://a.example/any/thing?at=all")
expect is_match("a.example/%7eann/caf%c3%a9", "https://a.example/~ann/café")

test "a pattern is tidied as an address is" {
  expect Pattern.read(" https://WWW.A.example/Cal/* ")?.text() == "a.example/Cal/*"
  expect Pattern.read("a.example/%7eann/café")?.text() == "a.example/~ann/caf%C3%A9"
  expect Pattern.read("a.example")?.text() == "a.example/**"
}

test "a pattern has to begin with a site" {
  expect Pattern.read(each("", "/calendar/*", "*.example/x", "a.example/two words")) is none
}

test "a pattern is only for web addresses" {
  expect Pattern.read(each("ftp://a.example/x", "htps://a.example/x")) is none
}

const any_scheme = "^[Hh][Tt][Tt][Pp][Ss]?://"

test "the regex escapes what isn't a wildcard" {
  expect Pattern.read(`a.io/c++/{n}/*.php?d=*&**`)?.regex()
    == any_scheme
      + `([^/?#]*@)?([Ww][Ww][Ww]\.)*[Aa]\.[Ii][Oo]\.?(:[0-9]*)?`
      + `/c\+\+/[0-9]+/[^/?#]+\.php\?d=[^&#]*&[^#]*(#.*)?$`
  expect Pattern.read("*/feed")?.regex() == "{any_scheme}[^/?#]+/feed(#.*)?$"
}

// test/regexes.stet tries these, and many more, in a real engine.
test "the regex takes a home page or its query with no slash, wherever the pattern does" {
  (path, regex) = each(
    ("/", "/?"),
    ("/?p=*", `/?\?p=[^&#]*`),
    ("/**", "([/?][^#]*)?"),
    ("/**?print", `([/?][^#]*)?\?print`),
    ("/**sid=**", "[/?][^#]*sid=[^#]*"),
    ("/*", "/[^/?#]+"),
  )
  expect Pattern.read("*{path}")?.regex() == "{any_scheme}[^/?#]+{regex}(#.*)?$"
}

test "whatever is typed, its regex is one line of the download" (typed: Text) {
  pattern = Pattern.read("*/{typed}") else return
  expect pattern.regex().lines().size == 1
}

// The slow and obvious way, which tries every length for each wildcard.
fn backtracks(pieces: [Piece], path: [u8]) -> Bool {
  piece = pieces.first() else return path.is_empty()
  for size in 0..=path.size {
    fits = match piece {
      :exact(text) => path[..size] == text.bytes
      :wild(it) => (size > 0 or it.may_be_empty) and path[..size].all(byte => it.takes(byte))
    }

    if fits and backtracks(pieces[1..], path[size..]) { return true }
  }

  false
}

fn spell(choices: [u8], alphabet: [Str], most: Int) -> Text {
  choices.first_items(most).map(choice => "{alphabet[Int(choice) % alphabet.size]}").join("")
}

test "matching agrees with backtracking" (wanted: List<u8>, written: List<u8>) {
  text = spell(wanted, ["*", "**", `{n}`, "a", "1", "/", "?", "&"], 4)
  pattern = Pattern.read("*/{text}") else panic("a pattern")
  path = "/{spell(written, ["a", "1", "1", "/", "?", "&"], 6)}"
  page = Page { url: "", site: "a.example", path }
  expect pattern.matches(page) == backtracks(pattern.pieces, path)
}

// The proof of matching and the check of the regexes both start from the pieces.
test "a pattern's pieces are those that were written" (choices: List<u8>) {
  var text = "/", tidy_text = "/", pieces: List<Piece> = [:exact("/")]
  for choice in choices {
    written = spell([choice], ["*", "**", `{n}`, "a", "/", "?", "&", `{`, `{N}`], 1)
    if text.ends_with("*") and written.starts_with("*") { continue }  // They'd run together.
    escaped = written.replace(`{`, "%7B").replace("}", "%7D")
    if written == "**" {
      pieces.push(:wild(:anything))
    } else if written == "*" {
      pieces.push(:wild(if text.has('?') { :value } else { :name }))
    } else if written == `{n}` {
      pieces.push(:wild(:number))
    } else if pieces[pieces.size - 1] is :exact(start) {
      pieces[pieces.size - 1] = :exact(start + escaped)
    } else {
      pieces.push(:exact(escaped))
    }

    text.add(written)
    tidy_text.add(if written == `{n}` { written } else { escaped })
  }

  pattern = Pattern.read("www.a.example{text}")
  expect pattern == Pattern { site: "a.example", pieces }
  expect pattern?.text() == "a.example{tidy_text}"
}

// An exclusion is saved as its text, so what's downloaded is only what was previewed if this holds.
test "a pattern reads back from its own text" (host: List<u8>, path: List<u8>) {
  written = spell(host, ["a", "B.c", "*", "www.", ".", ":80", "https://", "ann@", "[::1]", " "], 3)
    + spell(path, ["/", "/", "*", `{n}`, "?", "#", "é", "%", "7e", `{`, "A", " "], 5)
  pattern = Pattern.read(written) else return
  expect Pattern.read(pattern.text()) == pattern
}

test "a URL that's pasted as a pattern matches itself" (start: u8, path: List<u8>) {
  written = spell([start], ["http://a.example/", "HTTPS://ann@WWW.A.example.:8080/"], 1)
    + spell(path, ["/", "?", "#", "a", "é", "日", "|", `{`, `"`, "~", "%7e", "%c3%a9", "%2F"], 6)
  page = Page.read(written) else panic("a URL")
  expect Pattern.read(written).map(it => it.matches(page))
    == if written.has('#') { none } else { some(true) }
}

// Each row is one thing in all of its spellings. An escaped slash, star or `{n}` is another thing
// than a plain one.
const same_things: List<List<Text>> = [
  ["a"],
  ["A"],
  ["/"],
  ["?"],
  ["*"],
  [`{n}`],
  [`%7Bn%7D`, `%7bn}`, `{n%7d`],
  ["%2A", "%2a"],
  ["%2F", "%2f"],
  ["%E9", "%e9"],
  ["~", "%7E", "%7e"],
  ["|", "%7C", "%7c"],
  ["é", "%C3%A9", "%c3%a9", "%C3%a9"],
  ["日", "%E6%97%A5", "%e6%97%a5"],
]

// Everything that asks whether a pattern is already chosen goes by `==`.
test "two patterns are one just if they spell the same things" (start: List<(u8, u8, u8)>) {
  var one = each("a.example/", "*/"), other = copy one
  for (thing, first, second) in start {
    spellings = same_things[Int(thing) % same_things.size]
    one.add(spellings[Int(first) % spellings.size])
    other.add(spellings[Int(second) % spellings.size])
  }

  endings = List
    .filled_by(same_things.size, thing => same_things[thing].map(it => (thing, it)))
    .flat_map(row => row)
  ones = endings.map(((thing, it)) => (thing, Pattern.read("{one}{it}") else panic("a pattern")))
  for (other_thing, it) in endings {
    second = Pattern.read("{other}{it}") else panic("a pattern")
    for (thing, first) in ones { expect (first == second) == (thing == other_thing) }
  }
}
