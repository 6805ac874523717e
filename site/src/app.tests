import test_tabs { css, open_tab }

test "the page opens on the sample, with the busiest site first" with test_tabs {
  tab = open_tab("/")
  expect tab.is_visible("A made-up sample week")
  expect tab.texts(css(".lane b"))[0] == "stjudes-choir.example"
}
