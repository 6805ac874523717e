import test_tabs { BrowserTab, css, open_tab }
import ../helpers/browser { drawing, open_log }
import ../helpers/logs { calendar_log, short_calendar, small_log }

with test_tabs

// The small log's 10 hours have 0.4% to spare on each side, so second s is at (s + 144) / 36.288.
test "the curve and the dry hours are drawn from the log" {
  tab = open_log(small_log())
  expect tab.texts(css(".curve small")) == ["9 in view"]
  expect tab.texts(css(".total")) == ["9", "0"]
  expect tab.attribute(css(".curve .line"), "d")
    == "M0 118.0H4V105.8H6V93.6H104V81.3H128V69.1H146V56.9H404V20.2H970V8.0H1000"

  // Hours 2 and 3 are dry, as are 5 to 8, and the one fetch of hour 10.
  expect tab.texts(css(".caption")) == ["2 h of nothing new", "4 h of nothing new"]
  expect drawing(tab, "blog", ".shade")
    == "M202.4 0.0h198.4v44.0h-198.4zM500.0 0.0h396.8v44.0h-396.8zM996.0 0.0h4.0v44.0h-4.0z"
}

// A column is 5 minutes, and the tallest has the soloist's three finds.
test "each lane draws its own site's fetches, on the one scale" {
  tab = open_log(small_log())
  expect drawing(tab, "solo", ".bars.found") == "M400.8 21.5h6.8v-19.0h-6.8z"
  expect drawing(tab, "solo", ".bars.repeated") == "M400.8 22.5h6.8v11.0h-6.8z"
  expect drawing(tab, "blog", ".bars.found") == "M963.0 21.5h6.8v-11.0h-6.8z"
  expect drawing(tab, "blog", ".bars.blank") == "M996.0 22.5h6.8v11.0h-6.8z"
  expect drawing(tab, "choir", ".bars.trapped").bytes.count(byte => byte == 'M') == 47
}

// The labels that lie on the axis, each of which has to be there whole. A narrow axis also makes
// every other one transparent, which this doesn't see.
fn axis_labels(tab: BrowserTab) -> List<Text> {
  (axis, labels) = (tab.bounding_box(css(".ticks")), tab.texts(css(".ticks span")))
  var shown = List<Text>()
  for at, box in tab.bounding_boxes(css(".ticks span")) {
    if box.y >= axis.y + axis.height { continue }
    expect box.y == axis.y and axis.x <= box.x and box.x + box.width <= axis.x + axis.width
    shown.push(labels[at])
  }

  shown
}

test "a label on the axis is shown whole, or left out" {
  set_time_limit(2m)
  tab = open_tab("/")
  tab.resize(1400, 900)
  expect axis_labels(tab).last() == "Sun 11 Oct"
  tab.resize(390, 800)
  expect axis_labels(tab).last() == "Sat 10 Oct"
  choice = tab.bounding_box(css(".worker-choice select"))
  expect 0.0 <= choice.x and choice.x + choice.width <= 390.0
  expect not tab.overflows_horizontally(css("html"))
  for _ in 0..8 {
    tab.click("Zoom in")
    expect axis_labels(tab).size >= 2
  }
}

test "the chart says whether it shows a preview or the exclusions that are chosen" {
  tab = open_log(calendar_log())
  tab.click(short_calendar)
  expect tab.texts(css(".hint"))
    == ["The bright fetches are those that this exclusion would remove."]
  expect tab.is_visible("╌ 1 in all, if excluded")
  tab.click("Add this exclusion")
  tab.click("All families")
  expect tab.texts(css(".hint")) == ["The faded fetches are those that your exclusions remove."]
  expect tab.is_visible("╌ 1 in all, if excluded")
}
