import test_tabs { BrowserTab, css, open_tab }
import ../records { Records }
import ../testing/sample { SampleRecords }

with test_tabs, Records = SampleRecords {}

pub fn x_of(tab: BrowserTab, day: Int) -> F64 {
  tab.bounding_box(css(".bars")).width * (F64(day) + 0.5) / 91.0
}

pub fn point_at_day(tab: BrowserTab, day: Int) { tab.point_at(css(".bars"), x_of(tab, day), 20.0) }

fn drag(tab: BrowserTab, from: Int, to: Int) {
  point_at_day(tab, from)
  tab.pointer_down()
  point_at_day(tab, to)
  tab.pointer_up()
}

pub fn slider_days(tab: BrowserTab) -> Text {
  "{tab.value("First day")} to {tab.value("Last day")}"
}

test "each bar is as tall as its day's arrivals" {
  tab = open_tab("/")
  full = tab.bounding_box(css(".bars")).height
  counts = tab.bounding_boxes(css(".bar.chosen")).map(bar => (4.0 * bar.height / full).round())
  expect tab.texts(css(".bars .gridline")) == ["0", "2", "4"]
  expect counts == [1.0, 2.0, 0.0, 0.0, 0.0, 0.0, 0.0, 3.0]
}

test "a drag in either direction chooses a period, and one inside it slides it up to the edge" {
  tab = open_tab("/")
  drag(tab, 20, 14)
  expect slider_days(tab) == "14 to 20"
  drag(tab, 19, 22)
  expect slider_days(tab) == "17 to 23"
  drag(tab, 22, 1)
  expect slider_days(tab) == "0 to 6"
  tab.click("Whole quarter")
  expect slider_days(tab) == "0 to 90"
  drag(tab, 80, 95)
  expect slider_days(tab) == "80 to 90"
  tab.click("Bad firmware")
  expect slider_days(tab) == "31 to 38"
}
