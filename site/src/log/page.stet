// Pages and their addresses, tidied so that a page and a link to it compare equal.
import url
import ./escapes

// One spelling of an address. Links, routes and trails go by the page. It holds the address's two
// fields itself, since a record more for each of a log's millions of pages makes previews slower.
pub data Page {
  // The whole URL, without its fragment. Two fetches are of one page if they share this.
  url: Text,
  // The host, without "www." or a port, since one server usually answers for all of those.
  site: Text,
  // The path and the query.
  path: Text,
}

// What pages share if they only differ in scheme, port or "www.". Families and caps count these.
pub data Address { site: Text, path: Text }

pub fn Page.address(self) -> Address { Address { site: @site, path: @path } }

pub fn Address.text(self) -> Text { "{@site}{@path}" }

// Returns none for anything but a whole http or https URL.
pub fn Page.read(written: Str) -> Page? {
  repaired = try url.repair(written)
  parts = try url.parse(repaired)
  scheme = try parts.normalized_scheme()
  if scheme != "http" and scheme != "https" { return none }

  written_host = (try parts.raw_host).lower_ascii()
  host = written_host.strip_suffix(".") else written_host[..]
  var site = host
  while site.strip_prefix("www.") is some(rest) { site = rest }
  if site.is_empty() or site.has('*') or site.ends_with(".") { return none }

  var path = if parts.path.is_empty() { "/" } else { escapes.tidy(parts.path) }
  if parts.query is some(query) { path.add("?{escapes.tidy(query)}") }
  Page { url: "{scheme}://{host}{port_text(scheme, parts.port)}{path}", site, path }
}

fn port_text(scheme: Str, port: u16?) -> Text {
  number = port else return ""
  usual = if scheme == "https" { 443 } else { 80 }
  if number == usual { "" } else { ":{number}" }
}
