import ../log/page { Page }
import ./pattern { Pattern }

fn page_at(path: Str) -> Page { Page.read("https://a.example{path}") else panic("a URL") }

fn addresses_at(paths: [Text]) -> List<Address> { paths.map(path => page_at(path).address()) }

// The different shapes of these paths, without their site.
fn distinct_shapes(paths: [Text]) -> List<Text> {
  shapes = shapes_of(addresses_at(paths)).map(shape => shape.path)
  Set.of(shapes).keys()
}

const plants: List<Text> = ["ash", "box", "elm", "fir", "ivy", "oak", "rue", "yew"]

test "numbers, ids and query values are blanked out" {
  expect distinct_shapes(["/cal/2031/5", "/cal/1999/12"]) == [`/cal/{n}/{n}`]
  expect distinct_shapes(["/day-2031-05-01.html"]) == [`/day-{n}-{n}-{n}.html`]
  expect distinct_shapes(["/a.jsp;sid=0A1B2C3D4E5F6A"]) == ["/a.jsp;sid=*"]
  expect distinct_shapes(["/v?t=1&sid=x", "/v?t=&sid=/y", "/v?t=1"]) == ["/v?t=*&sid=*", "/v?t=*"]
}

test "an address that keeps growing keeps one shape" {
  expect distinct_shapes(["/p/img/img/", "/p/img/img/img/x?y=1"]) == ["/p/img/img/**"]
  expect distinct_shapes(["/s?tag=a&tag=b", "/s?tag=a&tag=b&tag=c"]) == ["/s?tag=*&**"]
  expect distinct_shapes(["/a%2520b", "/a%252520b", "/a%25252520b"]) == [`/a%25{n}b`]
  expect distinct_shapes(["/a/b/c/d/e/f/g/h", "/a/b/c/d/e/f/g/h/i"]) == ["/a/b/c/d/e/f/g/**"]
}

test "eight names at one depth are a family, but seven aren't, and the index stays apart" {
  expect distinct_shapes(plants.map(name => "/posts/{name}") + ["/posts/"])
    == ["/posts/*", "/posts/"]
  expect distinct_shapes(plants[1..].map(name => "/posts/{name}")).size == 7
  expect distinct_shapes(plants.map(name => "/{name}/edit?rev=1")) == ["/*/edit?rev=*"]
}

test "a large folder isn't lumped in with its small neighbors" {
  paths = plants.map(name => "/{name}/1") + List.filled_by(30, day => "/calendar/{day}")
  expect distinct_shapes(paths) == [`/*/{n}`, `/calendar/{n}`]
}

test "sites never share a shape" {
  addresses = plants.filter_map(name => Page.read("https://{name}.example/{name}")?.address())
  expect shapes_of(addresses).map(it => it.text()) == plants.map(name => "{name}.example/{name}")
}

const scraps: List<Text> = [
  "/",
  "/",
  "/",
  "?",
  "&",
  "=",
  "*",
  "%20",
  "%",
  `{n}`,
  "7",
  "é",
  "a1b2c3d4e5f6",
  "ash",
  "box",
  "-",
  ".",
]

test "every address matches its own shape" (spellings: List<List<u8>>) {
  paths = spellings.map(choices => "/" + choices.map(it => scraps[Int(it) % scraps.size]).join(""))
  all_paths = paths + plants.map(name => "/{name}")
  for index, shape in shapes_of(addresses_at(all_paths)) {
    pattern = Pattern.read(shape.text()) else panic("a shape is a pattern")
    expect pattern.text() == shape.text() and pattern.matches(page_at(all_paths[index]))
  }
}

const foreign: List<Text> = [
  "日記", "暦", "été", "лес", "a b", "a|b", "🌿", "大%2F小", "ὕλη", "%27",
]

// For each path, the position of the first that has its shape.
fn grouping(paths: [Text]) -> List<Int> {
  shapes = shapes_of(addresses_at(paths))
  shapes.map(shape => shapes.find(shape) else panic("it's among them"))
}

test "addresses are grouped alike, whichever alphabet their names are in" (rows: List<List<u8>>) {
  english = plants + ["fig", "may"]
  [plain, escaped] = [english, foreign].map(names => rows.map(row => {
    segments = row.map(it => if it % 3 == 0 { "{it}" } else { names[Int(it) % names.size] })
    "/{segments.join("/")}/"
  })) else panic("two alphabets")

  expect grouping(escaped) == grouping(plain)
}
