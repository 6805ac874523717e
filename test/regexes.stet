// Gives the downloaded regular expressions to a real engine, which is Node's, and checks that they
// take just the addresses that a preview matches.
import exec
import /site/src/log/page { Page }
import /site/src/rules/pattern { Pattern }

fn main() -> u8 {
  results = [check_paths(), check_characters(), check_hosts(), check_untidy()]
  if results.has(false) { 1 } else { 0 }
}

// Every short pattern, against every short path. An empty path or a bare query needs no slash.
fn check_paths() -> Bool {
  shapes = spellings(["*", "**", `{n}`, "a", "1", "/", "?", "&", "."], 3)
  paths = spellings(["a", "1", "/", "?", "&", ".", "#"], 4)
  bare = paths.filter(path => path.is_empty() or path[0] is '?' | '#')
  compare(
    "paths",
    shapes.flat_map(shape => ["a.example/{shape}", "*/{shape}"]),
    (paths.map(path => "/{path}") + bare).map(path => "https://a.example{path}"),
  )
}

// Any character may need escaping, and a pattern or an address may have it plain or
// percent-encoded.
fn check_characters() -> Bool {
  plain = List.filled_by(95, at => "{Char(u8(at + 32))}") + ["é", "É", "日", "🌿"]
  escaped = plain.map(it => it.bytes.map(byte => "%{Int(byte).hex(2)}").join(""))
  characters =
    plain + escaped + escaped.map(it => it.upper_ascii()) + [`{2}`, "[ab]", "(a|b)", "é日"]
  paths = characters.flat_map(it => ["a{it}z", "{it}", "?a={it}"]) + ["", "a", "z", "az", "aaz"]
  compare(
    "characters",
    paths.filter(path => not path.has('#') and not path.has(' ')).map(path => "a.example/{path}"),
    paths.filter_map(path => as_logged("https://a.example/{path}")),
  )
}

// A percent sign that begins no escape has to be written as %25, as README.md says.
fn as_logged(url: Str) -> Text? {
  page = try Page.read(url)
  if url.percent_decode() is none { page.url } else { url.trim() }
}

// A site is taken under any scheme, port, "www.", user name or capitals, and a host that only looks
// like it isn't.
fn check_hosts() -> Bool {
  hosts =
    "a.example www.a.example www.www.a.example wwwa.example wwwxa.example b.a.example axexample "
      + "a.example.org a.examples a-b.example 10.0.0.1 10.0.0.11 [::1]"
  var patterns: List<Text> = ["*", "*/x", "https://WWW.A.example:8080/x"], urls = List<Text>()
  for host in hosts.words() {
    patterns += ["{host}", "{host}/", "{host}/x"]
    dot = if host.contains("example") { "." } else { "" }  // Only a name may end in a dot.
    for start in ["http://", "https://", "https://ann:1@", "https://a.example@"] {
      for ending in ["", dot, ":", ":80", ":8080", "{dot}:443"] {
        origin = "{start}{host}{ending}"
        for path in "/ /x /X /x/x ?/x /https://a.example/x ?@a.example/x #@a.example/x".words() {
          urls += [origin, "{origin}{path}", "{origin.upper_ascii()}{path}"]
        }
      }
    }
  }

  compare("hosts", patterns, urls)
}

// A crawler matches an address as it has it, which is how it logs it.
fn check_untidy() -> Bool {
  compare(
    "untidy",
    ["a.example/cal/\{n}", "a.example/café/**", "a.example/~ann/*", "a.example/journ%E9e/\{n}"],
    [
      "https://a.example/cal/1",
      "HTTP://A.Example/cal/1",
      "https://ann@a.example/cal/1",
      "https://a.example/cal/1#today",
      "https://a.example/café/1",
      "https://a.example/%7Eann/1",
      "https://a.example/~ann/#top",
      "https://a.example/journ%E9e/7",
      "https://a.example/journ%e9e/7",
      "https://a.example/journ%E8e/7",
      "https://a.example/journée/7",
    ],
  )
}

// Every way to put up to `most` of the parts in a row.
fn spellings(parts: [Str], most: Int) -> List<Text> {
  if most == 0 { return [""] }
  [""] + spellings(parts, most - 1).flat_map(start => parts.map(part => "{start}{part}"))
}

fn compare(title: Str, written: [Text], urls: [Text]) -> Bool {
  patterns = written.map(text => Pattern.read(text) else panic("{text} is a pattern"))
  pages = urls.map(url => Page.read(url) else panic("{url} is a URL"))
  input = "{patterns.map(pattern => pattern.regex()).join("\n")}\n\n{urls.join("\n")}"
  options = exec.Start { input_permit: exec.any_input() }
  output = exec.output("node test/engine/finds.mjs", options, timeout: 2m, input: input.bytes)
  rows = output.lines()

  var matched = 0, wrong = 0
  for number, pattern in patterns {
    for at, page in pages {
      is_matched = pattern.matches(page)
      if is_matched { matched += 1 }
      if is_matched == (rows[number][at] == '1') { continue }
      wrong += 1
      verb = if is_matched { "misses" } else { "wrongly takes" }
      if wrong <= 5 {
        Console.print("{pattern.regex()} for {pattern.text()} {verb} {urls[at]}")
      }
    }
  }

  Console.print("{title}: {patterns.size * urls.size} pairs, {matched} matched, {wrong} wrong")
  matched > 0 and wrong == 0
}
