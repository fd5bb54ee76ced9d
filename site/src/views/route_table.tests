import test_tabs { css, open_tab }
import ../records { Records }
import ../testing/helpers { click_topic, rows }
import ../testing/sample { SampleRecords }

with test_tabs, Records = SampleRecords {}

test "the routes follow the hours allowed and the topic" {
  tab = open_tab("/")
  expect rows(tab, :routes) == [
    "Front desk to Billing | 1 | 0 | 0 | 7h | 1",
    "Front desk to Engineering | 1 | 0 | 1 | 0m | 0",
  ]
  tab.type("Urgent", "3h")
  click_topic(tab, "App and firmware")
  expect rows(tab, :routes) == ["Front desk to Engineering | 1 | 0 | 0 | 30m | 1"]
}

test "a period with no handoffs says so, and counts the misses that earlier ones led to" {
  tab = open_tab("/")
  expect tab.count(css(".earlier")) == 0
  tab.type("First day", "54")
  expect tab.is_visible("There were no handoffs in this period.")
  expect tab.texts(css(".earlier")) == ["Handoffs made before this period led to 1 of its misses."]
}
