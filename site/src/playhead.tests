import test_tabs { open_tab }
import ./records { InventedRecords, Records }
import ./testing/helpers { queue_moment }
import ./testing/sample { SampleRecords }

with test_tabs, Records = SampleRecords {}

test "a chosen moment comes back with a period that has it" with Records = InventedRecords {} {
  set_time_limit(120s)
  tab = open_tab("/")
  tab.click("Most open: 239 on Mon 30 Nov, 14:37")
  tab.click("Bad firmware")
  expect queue_moment(tab) == "Thu 12 Nov, 23:59"
  tab.click("Black Friday")
  expect queue_moment(tab) == "Mon 30 Nov, 14:37"
}
