// Each letter is a fetch: a new Page, a Copy at a new address, a Refetch, or an Error.
fn verdict_of(letters: Str) -> Verdict {
  judge(letters.bytes.map(letter => Visit {
    has_content: letter != 'E',
    is_new_address: letter is 'P' | 'C',
    is_new_page: letter == 'P',
  }))
}

test "a calendar that runs out of events is a trap" {
  expect verdict_of("P".repeat(20) + "C".repeat(20)) == :trap
}

test "one page in ten addresses is dry, but two aren't" {
  expect verdict_of("PCCCCCCCCC".repeat(4)) == :trap
  expect verdict_of("PPCCCCCCCC".repeat(4)) == :fruitful
}

test "a family that comes back to life isn't a trap, nor one that has only just dried up" {
  expect verdict_of("C".repeat(30) + "P".repeat(10)) == :fruitful
  expect verdict_of("P".repeat(30) + "C".repeat(10)) == :stale
}

test "a family that has stopped growing isn't a trap" {
  expect verdict_of("C".repeat(60) + "R".repeat(20)) == :stale
  expect verdict_of("CRRRR".repeat(40)) == :stale
  expect verdict_of("CRRR".repeat(40)) == :trap
}

test "an outage isn't a trap, and nor is a handful of copies" {
  expect verdict_of("P".repeat(20) + "E".repeat(60)) == :failing
  expect verdict_of("C".repeat(each(0, 1, 38))) == :small
}

test "a family is failing if most later fetches have no content, and fruitful if over a tenth find" {
  expect verdict_of("P".repeat(20) + "E".repeat(11) + "R".repeat(9)) == :failing
  expect verdict_of("P".repeat(20) + "E".repeat(10) + "R".repeat(10)) == :stale
  expect verdict_of("P".repeat(21) + "R".repeat(17) + "PP") == :fruitful
  expect verdict_of("P".repeat(20) + "R".repeat(18) + "PP") == :stale
  expect verdict_of("P".repeat(22) + "R".repeat(18)) == :stale
}

test "a family is only fruitful if over a tenth of its last quarter finds, too" {
  expect verdict_of("P".repeat(each(23, 30, 31)).pad_end(40, fill: 'R')) == :stale
  expect verdict_of("P".repeat(32).pad_end(40, fill: 'R')) == :fruitful
}
