// Web addresses, spelled one way so that a page and a link to it compare equal.
import url
import ./escapes

pub data Address {
  // The whole address, without its fragment. Two fetches are of one page if they share this.
  text: Text,
  // The host, without "www." or a port, since one server usually answers for all of those.
  site: Text,
  // The path and the query.
  path: Text,
}

// Returns none for anything but a whole http or https address.
pub fn Address.read(written: Str) -> Address? {
  repaired = try url.repair(written)
  parts = try url.parse(repaired)
  scheme = try parts.normalized_scheme()
  if scheme != "http" and scheme != "https" { return none }

  written_host = (try parts.raw_host).lower_ascii()
  host = written_host.strip_suffix(".") else written_host[..]
  var site = host
  while site.strip_prefix("www.") is some(rest) { site = rest }
  if site.is_empty() or site.has('*') or site.ends_with(".") { return none }

  var path = if parts.path.is_empty() { "/" } else { escapes.tidy(parts.path) }
  if parts.query is some(query) { path.add("?{escapes.tidy(query)}") }
  Address { text: "{scheme}://{host}{port_text(scheme, parts.port)}{path}", site, path }
}

fn port_text(scheme: Str, port: u16?) -> Text {
  number = port else return ""
  usual = if scheme == "https" { 443 } else { 80 }
  if number == usual { "" } else { ":{number}" }
}

// The address as the page shows it, and as a pattern is matched against it.
pub fn Address.short(self) -> Text { "{@site}{@path}" }
