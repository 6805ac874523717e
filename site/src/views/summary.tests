import test_tabs
import ../helpers/browser { Legend, headline, legend, open_log }
import ../helpers/logs { calendar_log }

with test_tabs

test "a trap's fetches with no content are wasted, and only the others count as no content" {
  var lines = calendar_log()
  for day in 5..=10 { lines[day] = lines[day].replace(" f", " -") }
  tab = open_log(lines + ["1791191105 a.example/gone a.example/ -"])
  expect legend(tab) == Legend { new_pages: 5, no_content: 1, wasted: 56 }
  expect headline(tab).ends_with("1 trap wasted 90% of the fetches.")
}
