import test_tabs { BrowserTab, css }
import ../helpers/browser { drop_text, open_log, period }
import ../helpers/logs { csv_of, small_log }

with test_tabs

const whole = "Thu 1 Jan 00:00 – 10:00"

// The chart shows 36,288 seconds, so its middle half runs from second 8,928 to 27,072.
const middle_half = "Thu 1 Jan 02:28 – 07:31"

fn point(tab: BrowserTab, target: Str, across: F64) {
  tab.point_at(css(target), tab.bounding_box(css(target)).width * across, 10.0)
}

test "the buttons zoom about the middle, and a new log starts whole" {
  tab = open_log(small_log())
  expect period(tab) == whole and tab.is_disabled("Zoom out")
  tab.click("Zoom in")
  expect period(tab) == middle_half
  expect tab.texts(css(".curve small")) == ["3 in view"] and tab.texts(css(".total")) == ["8", "5"]
  tab.click("Show all")
  expect period(tab) == whole
  tab.click("Zoom in")
  drop_text(tab, "again.csv", csv_of(small_log()))
  expect period(tab) == whole
}

test "a drag pans as far as the log's edge, and ends when it's let go" {
  tab = open_log(small_log())
  tab.click("Zoom in")
  point(tab, ".curve .track", 0.9)
  tab.pointer_down()
  point(tab, ".curve .track", 0.1)
  tab.pointer_up()
  expect period(tab) == "Thu 1 Jan 05:00 – 10:02"
  point(tab, ".curve .track", 0.9)
  expect period(tab) == "Thu 1 Jan 05:00 – 10:02"
}

test "the keys zoom and pan" {
  tab = open_log(small_log())
  tab.press_in("Lanes", "+")
  zoomed = period(tab)
  tab.press("right")
  expect zoomed != whole and period(tab) > zoomed
  tab.press("left")
  expect period(tab) == zoomed
  tab.press("0")
  expect period(tab) == whole
}

test "a double click zooms in four times" {
  tab = open_log(small_log())
  tab.double_click(css(".curve .track"))
  expect period(tab) == "Thu 1 Jan 03:44 – 06:15"
}

test "a pinch zooms, and one that's interrupted leaves no finger behind" {
  tab = open_log(small_log())
  track = css(".curve .track")
  middle = tab.bounding_box(track).width / 2.0
  tab.finger_down(track, middle - 100.0, 20.0)
  tab.finger_down(track, middle + 100.0, 20.0, finger: 2)
  tab.finger_move(track, middle - 200.0, 20.0)
  tab.finger_move(track, middle + 200.0, 20.0, finger: 2)
  tab.cancel_touch()
  expect period(tab) == middle_half

  // With a finger left behind, this drag would be taken for a pinch.
  tab.finger_down(track, 20.0, 20.0)
  tab.finger_move(track, middle * 1.9, 20.0)
  tab.finger_up()
  expect period(tab) == "Wed 31 Dec 23:57 – Thu 1 Jan 05:00"
}

test "the wheel zooms over the curve, but over the lanes it only pans sideways" {
  tab = open_log(small_log())
  lane = css("[aria-label='Fetches from choir']")
  tab.scroll_by(lane, 0.0, -200.0)
  expect period(tab) == whole
  tab.scroll_by(css(".curve .track"), 0.0, -200.0)
  zoomed = period(tab)
  tab.scroll_by(lane, 50.0, 0.0)
  expect zoomed != whole and period(tab) > zoomed
}
