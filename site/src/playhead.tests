import test_tabs { open_tab, wait }
import ./records { InventedRecords, Records }
import ./testing/helpers { click_dot, queue_moment }
import ./testing/sample { SampleRecords }

with test_tabs, Records = SampleRecords {}

test "the moment stays within the period, and a blank time changes nothing" {
  tab = open_tab("/")
  expect tab.is_disabled("An hour later")
  tab.click("An hour earlier")
  tab.type("Time in UTC", "")
  tab.press("enter")
  expect queue_moment(tab) == "Wed 2 Dec, 22:59"
  tab.click("Whole quarter")
  expect queue_moment(tab) == "Wed 2 Dec, 22:59"
  tab.click("Bad firmware")
  expect queue_moment(tab) == "Thu 12 Nov, 23:59"
}

test "a chosen moment comes back with a period that has it" with Records = InventedRecords {} {
  set_time_limit(120s)
  tab = open_tab("/")
  tab.click("Most open: 239 on Mon 30 Nov, 14:37")
  tab.click("Bad firmware")
  expect queue_moment(tab) == "Thu 12 Nov, 23:59"
  tab.click("Black Friday")
  expect queue_moment(tab) == "Mon 30 Nov, 14:37"
}

test "a replay starts from the beginning, can be paused, and stops at the end" {
  set_time_limit(120s)
  tab = open_tab("/")
  tab.click("Replay")
  wait(6s)
  tab.click("Pause")
  wait(6s)
  expect queue_moment(tab).starts_with("Fri 27 Nov")
  tab.click("Replay")
  wait(15s)
  expect queue_moment(tab) == "Wed 2 Dec, 23:59" and tab.is_visible("Replay")
}

test "a replay stops if the period is moved away from it" {
  tab = open_tab("/")
  tab.click("Replay")
  tab.click("Christmas rush")
  wait(1s)
  expect queue_moment(tab) == "Wed 23 Dec, 23:59" and tab.is_visible("Replay")
}

test "a replay waits while a ticket is open" {
  tab = open_tab("/")
  tab.click("Replay")
  click_dot(tab, 1)
  wait(10s)
  tab.click("Close")
  expect queue_moment(tab).starts_with("Wed 25 Nov") and tab.is_visible("Pause")
}
