// Each row is one pattern, as it may have been typed or saved.
const spellings: List<List<Text>> = [
  [`a.example/café/{n}`, `a.example/caf%C3%A9/{n}`, `a.example/caf%c3%a9/{n}`],
  ["a.example/~ann/**", "a.example/%7Eann/**", "a.example/%7eann/**"],
  ["*/a?b=|", "*/a?b=%7C", "*/a?b=%7c"],
]

type Third = Int where 0 <= it < 3
data Pick { row: Third, spelling: Third, cap: Third }
type Step = add(Pick) | remove(Pick)

fn Pick.text(self) -> Text { spellings[@row][@spelling] }

fn Pick.pattern(self) -> Pattern { Pattern.read(@text()) else panic("a pattern") }

fn choose(edit model: List<Pick>, pick: Pick) {
  if model.find_where(it => it.row == pick.row) is some(at) {
    model[at] = pick
  } else {
    model.push(pick)
  }
}

fn is_list_of(kept: Chosen, model: [Pick]) -> Bool {
  kept.list.map(it => (it.pattern.regex(), Int(it.cap)))
    == model.map(it => (it.pattern().regex(), Int(it.cap)))
}

test "whatever was saved, added or removed, a pattern is listed once, with its latest cap" (
  stored: List<Pick>,
  steps: List<Step>,
) {
  var saved = SavedList {}, model = List<Pick>()
  for pick in stored {
    if saved.patterns.has(pick.text()) { continue }
    saved.patterns.push(pick.text())
    if pick.cap > 0 { saved.caps[pick.text()] = pick.cap }
    choose(edit model, pick)
  }

  var kept = saved.read()
  expect is_list_of(kept, model)
  for step in steps {
    match step {
      :add(pick) => {
        kept.add(Exclusion { pattern: pick.pattern(), cap: pick.cap })
        choose(edit model, pick)
      }
      :remove(pick) => {
        kept.remove(pick.pattern())
        model.retain(it => it.row != pick.row)
      }
    }

    expect is_list_of(kept, model) and is_list_of(SavedList.of(kept).read(), model)
  }
}
