import test_tabs { css, open_tab }
import ../records { InventedRecords, Records }
import ../rules/timeline { date }
import ../testing/helpers { click_topic, open_day, rows }
import ../testing/sample { SampleRecords }

with test_tabs, Records = SampleRecords {}

test "the routes follow the hours allowed and the topic" {
  tab = open_tab("/")
  expect rows(tab, :routes) == [
    "Front desk to Billing | 1 | 0 | 0 | 7h | 1",
    "Front desk to Engineering | 1 | 0 | 1 | 0m | 0",
  ]
  tab.type("Urgent", "3h")
  click_topic(tab, "App and firmware")
  expect rows(tab, :routes) == ["Front desk to Engineering | 1 | 0 | 0 | 30m | 1"]
}

test "a period with no handoffs says so, and counts the misses that earlier ones led to" {
  tab = open_tab("/")
  expect tab.count(css(".earlier")) == 0
  tab.type("First day", "54")
  expect tab.is_visible("There were no handoffs in this period.")
  expect tab.texts(css(".earlier")) == ["Handoffs made before this period led to 1 of its misses."]
}

test "the routes with the most misses come first" with Records = InventedRecords {} {
  set_time_limit(120s)
  tab = open_tab("/")
  expect rows(tab, :routes) == [
    "Front desk to Billing | 106 | 95 | 1 | 4h 53m | 64",
    "Logistics to Billing | 22 | 3 | 8 | 10m | 12",
    "Front desk to Logistics | 28 | 28 | 0 | 3h 34m | 6",
    "Front desk to Engineering | 50 | 5 | 2 | 4h 2m | 3",
    "Billing to Logistics | 23 | 17 | 6 | 1h 15m | 3",
  ]
  expect tab.is_visible("Handoffs made before this period led to 3 of its misses.")
}

test "a miss that comes after the period's end isn't counted yet"
    with Records = InventedRecords {} {
  set_time_limit(120s)
  expect rows(open_day(date(2026, 11, 27)), :routes)
    .has("Front desk to Billing | 21 | 21 | 0 | 5h 41m | 0")
}
