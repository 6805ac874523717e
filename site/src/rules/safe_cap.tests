import ../helpers/reports { exclusion_of, report_of }

fn safe_cap_of(lines: [Text], others: [Text], text: Str) -> Text {
  safe = loss.preview(report_of(lines), others.map(it => exclusion_of(it)), exclusion_of(text)).safe
  "{safe.cap} saves {safe.fetches}"
}

const days = `a/{n}`

test "a pattern that matches nothing, or only copies, has a safe cap of 0" {
  lines: List<Text> = ["1 a/ - f", "2 a/1 a/ f", "3 a/2 a/1 -", "4 a/x a/2 f"]
  expect safe_cap_of(lines, [], "b") == "0 saves 0"
  expect safe_cap_of(lines, [], days) == "0 saves 3"
}

test "a real page needs only its cheapest copy, by its cheapest route" {
  lines: List<Text> = ["1 a/ - f", "2 a/1 a/ f", "3 a/2 a/ f", "4 a/3 a/ g", "5 a/x a/3 g"]
  expect safe_cap_of(lines, [], days) == "3 saves 0"
  expect safe_cap_of(lines + ["6 a/x a/1 g"], [], days) == "1 saves 2"
}

// The first address to be named is only reached through the second.
test "a route needs the highest place on it, wherever that comes" {
  lines: List<Text> = ["1 a/ - f", "2 a/x a/1 g", "2 a/2 a/ f", "2 a/1 a/2 f", "3 a/3 a/ f"]
  expect safe_cap_of(lines, [], days) == "2 saves 1"
}

test "what the other exclusions already lose is neither kept safe nor saved again" {
  lines: List<Text> = ["1 a/ - f", "2 a/1 a/ f", "3 a/2 a/1 f", "4 a/x a/2 g"]
  expect safe_cap_of(lines, [], days) == "2 saves 0"
  expect safe_cap_of(lines, ["a/x"], days) == "0 saves 2"
  expect safe_cap_of(lines, ["a/* 1"], days) == "0 saves 1"
}
