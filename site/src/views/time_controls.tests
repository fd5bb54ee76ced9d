import test_tabs { css, open_tab, wait }
import ../records { InventedRecords, Records }
import ../testing/helpers { queue_moment }
import ../testing/sample { SampleRecords }

with test_tabs, Records = SampleRecords {}

test "the queue can be rebuilt to the minute" {
  tab = open_tab("/")
  tab.type("Day", "Thu 26 Nov")
  tab.type("Time in UTC", "12:00")
  tab.press("enter")
  expect queue_moment(tab) == "Thu 26 Nov, 12:00"
  expect tab.count(css(".team-front_desk .dot.is-running")) == 1
  tab.type("Time in UTC", "12:01")
  tab.press("enter")
  expect tab.count(css(".team-front_desk .dot.is-overdue")) == 1
  tab.click("An hour later")
  expect tab.count(css(".team-engineering .dot.is-overdue")) == 1
}

test "a replay stops where it is when the day or the time gets the focus"
    with Records = InventedRecords {} {
  set_time_limit(120s)
  tab = open_tab("/")
  tab.click("Replay")
  wait(200ms)
  reached = queue_moment(tab)
  expect reached.starts_with("Wed 25 Nov") and tab.is_visible("Pause")
  tab.focus(each("Time in UTC", "Day"))
  wait(1s)
  expect queue_moment(tab) == reached and tab.is_visible("Replay")
}
