import test_tabs { BrowserTab, css, open_tab }
import ../records { Records }
import ../testing/helpers { open_on_touch_screen }
import ../testing/sample { SampleRecords }

with test_tabs, Records = SampleRecords {}

fn x_of(tab: BrowserTab, day: Int) -> F64 {
  tab.bounding_box(css(".bars")).width * (F64(day) + 0.5) / 91.0
}

fn point_at(tab: BrowserTab, day: Int) { tab.point_at(css(".bars"), x_of(tab, day), 20.0) }

fn drag(tab: BrowserTab, from: Int, to: Int) {
  point_at(tab, from)
  tab.pointer_down()
  point_at(tab, to)
  tab.pointer_up()
}

fn period(tab: BrowserTab) -> Text { "{tab.value("First day")} to {tab.value("Last day")}" }

test "each bar is as tall as its day's arrivals" {
  tab = open_tab("/")
  full = tab.bounding_box(css(".bars")).height
  counts = tab.bounding_boxes(css(".bar.chosen")).map(bar => (4.0 * bar.height / full).round())
  expect tab.texts(css(".bars .gridline")) == ["0", "2", "4"]
  expect counts == [1.0, 2.0, 0.0, 0.0, 0.0, 0.0, 0.0, 3.0]
}

test "a drag in either direction chooses a period, and one inside it slides it up to the edge" {
  tab = open_tab("/")
  drag(tab, 20, 14)
  expect period(tab) == "14 to 20"
  drag(tab, 19, 22)
  expect period(tab) == "17 to 23"
  drag(tab, 22, 1)
  expect period(tab) == "0 to 6"
  tab.click("Whole quarter")
  expect period(tab) == "0 to 90"
  drag(tab, 80, 95)
  expect period(tab) == "80 to 90"
  tab.click("Bad firmware")
  expect period(tab) == "31 to 38"
}

test "Escape abandons a drag" {
  tab = open_tab("/")
  point_at(tab, 3)
  tab.pointer_down()
  point_at(tab, 9)
  expect period(tab) == "3 to 9"
  tab.press("escape")
  point_at(tab, 12)
  tab.pointer_up()
  expect period(tab) == "51 to 58"
}

test "a second finger is ignored, and a touch that turns into a scroll changes nothing" {
  tab = open_on_touch_screen()
  tab.finger_down(css(".bars"), x_of(tab, 3), 20.0)
  tab.finger_down(css(".bars"), x_of(tab, 70), 20.0, finger: 2)
  expect period(tab) == "3 to 3"
  tab.cancel_touch()
  expect period(tab) == "51 to 58"
}

test "a screen reader hears the slider's days as dates, however they were chosen" {
  tab = open_tab("/")
  expect spoken(tab) == ["Wed 25 Nov", "Wed 2 Dec"]
  tab.type("First day", "56")
  expect spoken(tab) == ["Mon 30 Nov", "Wed 2 Dec"]
  tab.click("Whole quarter")
  expect spoken(tab) == ["Mon 5 Oct", "Sun 3 Jan"]
}

fn spoken(tab: BrowserTab) -> List<Text?> {
  ["First day", "Last day"].map(thumb => tab.attribute(thumb, "aria-valuetext"))
}
