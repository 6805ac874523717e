test "spellings of one address are the same page" {
  expect Address.read("HTTPS://Moss.Example.:443#top")?.text == "https://moss.example/"
  expect Address.read(" http://moss.example:80/a b?c=D ")?.text == "http://moss.example/a%20b?c=D"
}

test "a scheme, www or a port makes another page of the same site" {
  expect Address.read("http://www.moss.example:8080/Ferns?page=2") == Address {
    text: "http://www.moss.example:8080/Ferns?page=2",
    site: "moss.example",
    path: "/Ferns?page=2",
  }

  expect Address.read("https://notes.moss.example/")?.site == "notes.moss.example"
}

test "only whole web addresses are read" {
  written = each("", "/ferns", "moss.example/ferns", "mailto:ann@moss.example", "https:///ferns")
  expect Address.read(written) is none
}

// A family's shape begins with its site, and is read back as a pattern.
test "a site's name reads back as itself" {
  expect Address.read("https://www.www.moss.example/")?.site == "moss.example"
  expect Address.read(each("https://*/", "https://moss.example../")) is none
}
