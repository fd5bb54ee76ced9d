// Whatever the mouse can find out, the keyboard can too.
import test_tabs { css, open_tab }
import ./records { Records }
import ./testing/sample { SampleRecords }

with test_tabs, Records = SampleRecords {}

test "Tab reaches every tooltip on the page, and every one in a ticket" {
  set_time_limit(120s)
  tab = open_tab("/")
  scope = each("main", "dialog")
  if scope == "dialog" {
    tab.press_in(each("#2 Question 2", "#3 Question 3"), "enter")
  }

  var reached = Set<Text?>()
  for _ in 0..80 {
    tab.press("tab")
    focused = css("{scope} [data-tip]:focus")
    if tab.count(focused) == 1 { reached.add(tab.attribute(focused, "data-tip")) }
  }

  // An hour's tooltip only repeats its row, its column and its number. The bars are tested below.
  expect reached.size == tab.count(css("{scope} [data-tip]:not(.hour):not(.bar):not(:disabled)"))
  expect reached.size > 0
}

test "a bar's tooltip has the count that the slider gives for its day" {
  tab = open_tab("/")
  (day, tip, arrived) =
    each((51, "Wed 25 Nov: 1 ticket", "+ 1"), (58, "Wed 2 Dec: 3 tickets", "+ 3"))
  expect tab.count(css(".bar[data-tip='{tip}']")) == 1
  tab.type("First day", "{day}")
  tab.type("Last day", "{day}")
  expect tab.texts(css(".equation dd"))[1] == arrived
}
