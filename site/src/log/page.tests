test "URLs that only differ in how tidy they are make the same page" {
  expect Page.read("HTTPS://Moss.Example.:443#top")?.url == "https://moss.example/"
  expect Page.read(" http://moss.example:80/a b?c=D ")?.url == "http://moss.example/a%20b?c=D"
}

test "a scheme, www or a port makes another page with the same address" {
  expect Page.read("http://www.moss.example:8080/Ferns?page=2") == Page {
    url: "http://www.moss.example:8080/Ferns?page=2",
    site: "moss.example",
    path: "/Ferns?page=2",
  }

  expect Page.read("https://notes.moss.example/")?.site == "notes.moss.example"
}

test "only whole http and https URLs are read" {
  written = each("", "/ferns", "moss.example/ferns", "mailto:ann@moss.example", "https:///ferns")
  expect Page.read(written) is none
}

// A family's shape begins with its site, and is read back as a pattern.
test "a site's name reads back as itself" {
  expect Page.read("https://www.www.moss.example/")?.site == "moss.example"
  expect Page.read(each("https://*/", "https://moss.example../")) is none
}

// Each part of a URL as it may be written, beside what that means.
const schemes: List<(Text, Text)> = [("http", "http"), ("https", "https"), ("HTTPS", "https")]

const hosts: List<(Text, Text, Text)> = [
  ("a.example", "a.example", "a.example"),
  ("ann@A.Example.", "a.example", "a.example"),
  ("WWW.a.example", "www.a.example", "a.example"),
  ("wwwa.example", "wwwa.example", "wwwa.example"),
  ("b.www.a.example", "b.www.a.example", "b.www.a.example"),
  ("[::1]", "[::1]", "[::1]"),
]

const paths: List<(Text, Text)> = [
  ("", "/"),
  ("/#top", "/"),
  ("?", "/?"),
  ("/X", "/X"),
  ("/x/", "/x/"),
  ("/é?q=A b", "/%C3%A9?q=A%20b"),
]

// Pages are told apart by the whole Page, so its URL has to settle its address.
test "every spelling gives the page, the site and the path that its parts mean" {
  for (written_scheme, scheme) in schemes {
    usual_port = if scheme == "http" { ":80" } else { ":443" }
    for (written_host, host, site) in hosts {
      for written_port in ["", ":", ":80", ":443", ":8080"] {
        port = if written_port == ":" or written_port == usual_port { "" } else { written_port }
        for (written_path, path) in paths {
          expected = Page { url: "{scheme}://{host}{port}{path}", site, path }
          expect Page.read("{written_scheme}://{written_host}{written_port}{written_path}")
            == expected
          expect Page.read(expected.url) == expected
        }
      }
    }
  }
}

// An escaped slash or question mark isn't the same as a plain one, so those have no plain spelling.
const characters: List<List<Text>> = [
  ["a"],
  ["A"],
  ["7E"],
  ["/"],
  ["%2F", "%2f"],
  ["%3F", "%3f"],
  ["%25"],
  ["~", "%7E", "%7e"],
  ["%7C", "%7c", "|"],
  ["%C3%A9", "%c3%a9", "%C3%a9", "é"],
  ["%E6%97%A5", "%e6%97%a5", "日"],
]

test "however its characters are escaped, a URL is read as one page" (choices: List<(u8, u8)>) {
  var tidy = each("https://a.example/", "https://a.example/?q="), written = copy tidy
  for (character, spelling) in choices {
    spellings = characters[Int(character) % characters.size]
    tidy.add(spellings[0])
    written.add(spellings[Int(spelling) % spellings.size])
  }

  expect Page.read(written)?.url == tidy
  expect Page.read(written) == Page.read(tidy)
}
