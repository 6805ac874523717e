// The preview rule as README.md words it, worked out slowly on the pages' names. It shares no code
// with the rules, and is compared with them from a log's text to a preview's figures.
import random
import ../helpers/reports { exclusion_of, report_of }
import ./exclusion { Exclusion }
import ./loss
import ./safe_cap { SafeCap }

// As in the log, "-" is no referrer or no content.
data Line { at: Int, page: Text, from: Text, content: Text }

data Link { from: Text, to: Text }

fn address(name: Str) -> Text { name.replace("www.", "").replace(":81", "") }

// `lines` are in order of time, here and below.
fn first_of_address(lines: [Line], page: Str) -> Line? {
  lines.first_where(it => address(it.page) == address(page))
}

fn is_seed(lines: [Line], page: Str) -> Bool {
  first_of_address(lines, page) is some(first) and first.page == page and first.from == "-"
}

fn is_named_before(lines: [Line], page: Str, fetch: Line?) -> Bool {
  lines.any(line => line.from == page and line.at < (fetch?.at else Int.max_value()))
}

fn is_sure_entrance(lines: [Line], page: Str) -> Bool {
  is_seed(lines, page) or is_named_before(lines, page, first_of_address(lines, page))
}

// The logged links, and then the assumed redirects.
fn links(lines: [Line]) -> List<Link> {
  var found = lines.map(line => Link { from: line.from, to: line.page })
  for page in names {
    own = lines.first_where(it => it.page == page)
    if (own?.from == "-" or is_named_before(lines, page, own))
        and not is_sure_entrance(lines, page) {
      first = first_of_address(lines, page) else panic("another spelling was fetched")
      found.push(Link { from: first.page, to: page })
    }
  }

  found
}

fn reached(ways: [Link], starts: [Text], excluded: [Text]) -> Set<Text> {
  var pages = Set.of(starts.filter(page => not excluded.has(page)))
  for _ in ways {
    for link in ways {
      if pages.has(link.from) and not excluded.has(link.to) { pages.add(link.to) }
    }
  }

  pages
}

fn entrances(lines: [Line]) -> List<Text> {
  (ways, referrers) = (links(lines), lines.map(line => line.from).filter(from => from != "-"))
  var found = names.filter(page => is_sure_entrance(lines, page))

  // A circle that nothing else leads to is entered by the first of its pages to be named.
  for page in referrers {
    onward = reached(ways, [page], [])
    has_other_way_in = referrers.any(it => not onward.has(it) and reached(ways, [it], []).has(page))
    if not has_other_way_in and not reached(ways, found, []).has(page) { found.push(page) }
  }

  found
}

fn site(name: Str) -> Text { address(name).cut('/').0 }

// Those of a pattern's names that its cap excludes.
fn past_cap(lines: [Line], matched: [Text], cap: Int) -> List<Text> {
  named = lines.flat_map(line => [line.from, line.page]).filter(name => matched.has(name))
  matched.filter(page => {
    on_site = named.filter(name => site(name) == site(page))
    let_through = Set.of(on_site.map(name => address(name))).keys()
    not let_through[..min(cap, let_through.size)].has(address(page))
  })
}

fn plain_figures(lines: [Line], before: [Text], after: [Text]) -> Text {
  (ways, starts) = (links(lines), entrances(lines))
  (had, has) = (reached(ways, starts, before), reached(ways, starts, after))
  lost = lines.filter(line => had.has(line.page) and not has.has(line.page))
  pages = Set.of(lost.map(line => line.page)).keys()
  real = Set.of(lost.map(line => line.content)).keys().filter(content => {
    content != "-" and not lines.any(line => line.content == content and has.has(line.page))
  })

  sure = reached(ways, names.filter(page => is_seed(lines, page)), after)
  doubted =
    names.count(page => lines.any(it => it.page == page) and has.has(page) and not sure.has(page))

  matched = pages.count(page => after.has(page))
  "{matched}+{pages.size - matched} pages, {lost.size} fetches, {doubted} in doubt: "
    + real.sorted().join(" ")
}

// Tries each cap in turn, until one keeps every fingerprint that had a route.
fn plain_safe_cap(lines: [Line], before: [Text], matched: [Text]) -> SafeCap {
  (ways, starts) = (links(lines), entrances(lines))
  had = reached(ways, starts, before)
  for cap in 0..=matched.size {
    has = reached(ways, starts, before.list() + past_cap(lines, matched, cap))
    lost = lines.filter(line => had.has(line.page) and not has.has(line.page))
    kept = lines.filter(line => has.has(line.page)).map(line => line.content)
    if lost.all(line => line.content == "-" or kept.has(line.content)) {
      return SafeCap { cap, fetches: lost.size }
    }
  }

  panic("a cap that lets every address through loses nothing")
}

fn figures(lines: [Line], found: loss.Loss) -> Text {
  real = found.real_pages.map(index => lines[index].content)
  "{found.excluded}+{found.stranded} pages, {found.fetches} fetches, {found.in_doubt} in doubt: "
    + real.sorted().join(" ")
}

const names: List<Text> = [
  "a/", "a/x", "www.a/x", "a:81/x", "a/y", "www.a/y", "a/z", "b/", "b/x", "c/never",
]

// Patterns, each with the names that it's for.
const exclusions: List<(Text, List<Text>)> = [
  ("a/", ["a/"]),
  ("a/x", ["a/x", "www.a/x", "a:81/x"]),
  ("a/y", ["a/y", "www.a/y"]),
  ("a/z", ["a/z"]),
  ("*/x", ["a/x", "www.a/x", "a:81/x", "b/x"]),
  ("b", ["b/", "b/x"]),
  ("c", ["c/never"]),
  ("a/*", ["a/x", "www.a/x", "a:81/x", "a/y", "www.a/y", "a/z"]),
  ("*", names),
]

// There are so few times and pages that ties, circles and revisits are common.
fn draw_log(edit dice: random.Rng) -> List<Line> {
  times = 1 + dice.below(3)
  List.filled_by(1 + dice.below(12), _ => Line {
    at: dice.below(times),
    page: names[dice.below(names.size - 1)],
    from: if dice.chance(0.15) { "-" } else { names[dice.below(names.size)] },
    content: if dice.chance(0.15) { "-" } else { "f{dice.below(6)}" },
  })
}

test "previews, safe caps and totals agree with the plain rule" (seed: u32) {
  var dice = random.new(seed)
  for _ in 0..10 {
    written = draw_log(edit dice)
    report = report_of(written.map(it => "{it.at} {it.page} {it.from} {it.content}"))
    lines = written.sorted_by(line => line.at)
    expect report.web.entrances.map(page => report.crawl.pages[page].url).sorted()
      == Set.of(entrances(lines)).keys().map(name => "https://{name}").sorted()

    var chosen = List<Exclusion>(), before = List<Text>()
    for _ in 0..3 {
      (text, matched) = exclusions[dice.below(exclusions.size)]
      cap = if dice.chance(0.5) { 0 } else { 1 + dice.below(3) }
      (added, pages) = (exclusion_of("{text} {cap}"), past_cap(lines, matched, cap))
      preview = loss.preview(report, chosen, added)
      expect figures(lines, preview.loss) == plain_figures(lines, before, before + pages)
      expect preview.safe == plain_safe_cap(lines, before, matched)
      chosen.push(added)
      before += pages
      expect figures(lines, loss.total(report, chosen)) == plain_figures(lines, [], before)
    }
  }
}
