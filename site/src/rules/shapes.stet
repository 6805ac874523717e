// Groups addresses by their shape.
import ../log/page { Address }

// A site, and a path with wildcards in it.
pub data Shape { site: Text, path: Text }

// It reads as a pattern that the shape's addresses all match.
pub fn Shape.text(self) -> Text { "{@site}{@path}" }

// It takes this many different names at one depth before they're seen as one kind of thing.
const least_siblings = 8

// Whatever lies deeper than this many folders has one shape.
const most_segments = 7

// A word this long that mixes letters and digits is an id, such as a session's.
const least_id_size = 12

// A shape in the making, with numbers, ids and query values already blanked out.
data Draft { site: Text, segments: List<Text>, query: Text }

// Returns each address's shape, in the same order. Give each address just once, since shapes depend
// on how many there are.
pub fn shapes_of(addresses: [Address]) -> List<Shape> {
  var numbers = Map<Draft, Int>()
  draft_numbers = addresses.map(address => {
    next = numbers.size
    copy numbers.get_or_insert(Draft.of(address), next)
  })

  var drafts = numbers.keys(), address_counts = List.filled(numbers.size, 0)
  for number in draft_numbers { address_counts[number] += 1 }
  for depth in reverse 0..most_segments { merge_siblings(edit drafts, address_counts, depth) }

  shapes = drafts.map(draft => Shape {
    site: draft.site,
    path: "/{draft.segments.join("/")}{draft.query}",
  })

  draft_numbers.map(number => shapes[number])
}

fn Draft.of(address: Address) -> Draft {
  (path, query) = address.path.cut('?')
  var segments = List<Text>()
  written = path[1..].split('/').list()
  for depth, segment in written {
    if depth == most_segments or ends_in_repeat(written[..depth]) {
      return Draft { site: address.site, segments: segments + ["**"], query: "" }
    }

    segments.push(segment_shape(segment))
  }

  Draft { site: address.site, segments, query: query.map(query_shape) else "" }
}

// An escape stays as it is, since it's part of a name. In a path, every percent sign begins one.
fn segment_shape(segment: Str) -> Text {
  if segment.has('*') { return "*" }
  parts = segment.split('%').list()
  blank_out(parts[0]) + parts[1..].map(part => "%{part[..2]}{blank_out(part[2..])}").join("")
}

// A folder inside another of the same name is the mark of a relative link that loops.
fn ends_in_repeat(folders: [Str]) -> Bool {
  last = folders.last() else return false
  (last.bytes.any(is_letter) or last.has('%')) and folders[..folders.size - 1].has(last)
}

fn query_shape(query: Str) -> Text {
  var fields = List<Text>()
  for field in query.split('&') {
    (name, value) = field.cut('=')

    // Escapes in a field's name are mostly a filter's brackets, as in "f%5Bsize%5D".
    name_shape = if name.has('%') { "*" } else { blank_out(name) }
    shape = if value is none or name.has('*') { "*" } else { "{name_shape}=*" }

    // A field that's given again and again, as a filter can be, has one shape at any length.
    if fields.has(shape) { return "?{(fields + ["**"]).join("&")}" }
    fields.push(shape)
  }

  "?{fields.join("&")}"
}

// Replaces each id with `*`, and each other run of digits with `{n}`.
fn blank_out(name: Str) -> Text {
  var shape = ""
  for word in name.bytes.chunks_by(byte => is_letter(byte) or byte.is_digit()) {
    if is_id(word) {
      shape.add("*")
      continue
    }

    for run in word.chunks_by(byte => byte.is_digit()) {
      if run[0].is_digit() { shape.add(`{n}`) } else { shape.add(run.utf8_lossy()) }
    }
  }

  shape
}

fn is_letter(byte: u8) -> Bool { byte is 'a'..='z' | 'A'..='Z' }

fn is_id(word: [u8]) -> Bool {
  word.size >= least_id_size and word.any(is_letter) and word.count(byte => byte.is_digit()) >= 3
}

// Blanks out the name at this depth where many drafts differ in that alone, as a blog's posts do.
fn merge_siblings(edit drafts: List<Draft>, address_counts: [Int], depth: Int) {
  var groups = Map<Draft, List<Int>>()
  for number, draft in drafts {
    name = draft.segments.get(depth) else continue
    if name is "" | "**" { continue }
    var blanked = copy draft
    blanked.segments[depth] = "*"
    groups.get_or_insert(blanked, []).push(number)
  }

  for _, members in groups {
    var addresses_by_name = Map<Text, Int>()
    for number in members {
      addresses_by_name.get_or_insert(drafts[number].segments[depth], 0) += address_counts[number]
    }

    if addresses_by_name.size < least_siblings { continue }

    // A name with a large share of the addresses stays apart, so that a calendar isn't lumped in
    // with the small folders beside it.
    total = addresses_by_name.values().sum()
    for number in members {
      edit name = drafts[number].segments[depth]
      if addresses_by_name[name] * 4 <= total { name = "*" }
    }
  }
}
