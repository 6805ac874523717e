import test_tabs { css }
import ../helpers/browser { add_exclusion, listed, open_log, show_tab }
import ../helpers/logs { calendar_log, short_calendar }

with test_tabs

test "a listed pattern's wildcards are highlighted, with stars that touch as one" {
  tab = open_log(calendar_log())
  show_tab(tab, "Exclusions")
  for (typed, shown, highlighted) in [
    (`*/x%2A/{n}/*?q=*&**`, `*/x%2A/{n}/*?q=*&**`, `* {n} * * **`),
    (`a.example/{N}/***`, "a.example/%7BN%7D/***", "***"),
    (`a.example/{n}{n}*{n}`, `a.example/{n}{n}*{n}`, `{n} {n} * {n}`),
  ] {
    add_exclusion(tab, typed, "")
    expect listed(tab) == ["{shown} outright"]
    expect tab.texts(css(".chosen mark")).join(" ") == highlighted
    tab.click("Remove {shown}")
  }
}

test "a family is headed by its site and its path, whose wildcards are highlighted" {
  tab = open_log(calendar_log())
  tab.click(short_calendar)
  expect tab.texts(css("#family-title small")) == ["a.example"]
  expect tab.texts(css("#family-title .shape")) == [`/cal/{n}`]
  expect tab.texts(css("#family-title mark")) == [`{n}`]
}
