import random
import ../helpers/logs { chain }
import ../helpers/reports { exclusion_of, report_of }

const seed_line: List<Text> = ["0 a/ - home"]

fn capping_of(lines: [Text], chosen: [Text]) -> Text {
  capping = cap_every_trap(report_of(lines), chosen.map(text => exclusion_of(text)))
  added = capping.added.map(it => "{it.pattern.text().cut('/').0} {it.cap}")
  "{added.join(", ")}; skipped {capping.skipped}"
}

test "the trap with the most fetches goes first, and the last copy of a page is kept" {
  both = seed_line
    + chain("a/cal", 60, "a/", start: 100, first: ["p"])
    + chain("b/cal", 80, "a/", start: 200, first: ["p"])
  expect capping_of(both, []) == "b 0, a 2; skipped 0"
  expect capping_of(both, [`a/cal/{n} 1`]) == "b 2; skipped 1"
  expect capping_of(seed_line, []) == "; skipped 0"
}

test "a trap is skipped if its safe cap would save no fetch" {
  lines = seed_line + chain("a/cal", 60, "a/", start: 100)
  expect capping_of(lines, []) == "a 1; skipped 0"
  expect capping_of(lines + ["200 a/gig a/cal/60 gig"], []) == "; skipped 1"
  expect capping_of(lines, ["a/cal/*"]) == "; skipped 1"
}

test "capping traps that share pages and link to each other loses no more" (seed: u32) {
  var dice = random.new(seed), lines = copy seed_line
  sites = ["a", "b", "c"]
  for at, site in sites {
    first = List.filled_by(dice.below(5), _ => "p{dice.below(6)}")
    lines += chain("{site}/cal", 45 + dice.below(10), "a/", start: 100 * (at + 1), first: first)
  }

  for at in 0..dice.below(6) {
    [from, to] =
      [0, 1].map(_ => "{sites[dice.below(3)]}/cal/{1 + dice.below(45)}") else panic("two")
    lines.push(
      if dice.chance(0.5) { "500 {to} {from} empty" } else { "500 a/x{at} {from} p{dice.below(9)}" }
    )
  }

  report = report_of(lines)
  chosen = ["a/cal/3", `b/cal/{n} 2`, "*/cal/* 30"]
    .filter(_ => dice.chance(0.3))
    .map(it => exclusion_of(it))
  capping = cap_every_trap(report, chosen)
  expect capping.added.size + capping.skipped == report.families.count(it => it.verdict == :trap)
  (before, after) = (loss.total(report, chosen), loss.total(report, chosen + capping.added))
  expect after.real_pages.size == before.real_pages.size
  expect after.fetches >= before.fetches + capping.added.size
}
