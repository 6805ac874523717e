// The two files that give the chosen exclusions to a crawler.
import ../rules/exclusion { Exclusion }
import ./exclusions

pub table Kind | file_name: Str   | media_type: Str {
  outright     | "exclusions.txt" | "text/plain"
  caps         | "caps.tsv"       | "text/tab-separated-values"
}

pub data Download { key kind: Kind, text: Text }

// A file that would be empty isn't offered.
pub live offered = Kind.all
  .map(kind => Download {
    kind,
    text: exclusions.chosen.list.map(it => line_in(kind, it)).join(""),
  })
  .filter(download => not download.text.is_empty())

// Most crawlers' filters take one regular expression to a line. Such a filter would block all of a
// capped pattern, so those go in the other file.
fn line_in(kind: Kind, exclusion: Exclusion) -> Text {
  match kind {
    :outright if exclusion.cap == 0 => "{exclusion.pattern.regex()}\n"
    :caps if exclusion.cap > 0 => "{exclusion.cap}\t{exclusion.pattern.regex()}\n"
    else => ""
  }
}

pub fn start(download: Download) {
  Files.download(Files.from_bytes(download.kind.file_name, download.kind.media_type, download.text))
}
