import ../log/reader
import ../rules/report { Report }

test "the sample's traps are found, and its diary and its outage are let off" {
  report = Report(entries())
  expect report.traps().map(number => report.families[number].shape.text()) == [
    `stjudes-choir.example/calendar/{n}/{n}/{n}`,
    "oldtrams.example/photos/photos/**",
    "patchcables.example/forum/topic.php?t=*&sid=*",
    "lichenwiki.example/wiki/*?diff=*&oldid=*",
  ]
  verdicts = Map.of(report.families, family => (family.shape.text(), family.verdict))
  expect verdicts.get(`inkwell.example/diary/{n}/{n}/{n}`) == :fruitful
  expect verdicts.get(`solarpi.example/readings/{n}`) == :failing
  expect report.families.count(family => family.verdict == :fruitful) == 9
}

test "the sample reads back from its own download" {
  expect reader.read(recorder.to_csv(entries())).entries == entries().sorted_by(entry => entry.at)
}
