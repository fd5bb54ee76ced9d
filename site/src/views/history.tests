import test_tabs { css, open_tab }
import ../records { InventedRecords, Records }
import ../testing/awkward { AwkwardRecords }
import ../testing/helpers { click_dot, open_late_ticket }
import ../testing/sample { SampleRecords }

with test_tabs, Records = SampleRecords {}

test "the history lists each event, in UTC and in its holder's time" {
  tab = open_tab("/")
  click_dot(tab, 3)
  expect tab.texts(css(".history li")) == [
    "Arrived at Front desk Thu 26 Nov, 09:00 Thu 09:00 in Dublin",
    "Front desk paused it to ask the customer for details Thu 26 Nov, 09:30 Thu 09:30 in Dublin",
    "The customer sent the details Thu 26 Nov, 10:30 Thu 10:30 in Dublin",
    "Transferred to Engineering with no time left Thu 26 Nov, 12:30 Thu 18:00 in Bengaluru",
    "Engineering replied Fri 27 Nov, 04:30 Fri 10:00 in Bengaluru",
  ]
}

test "a ticket's history gives the time left at each handoff" with Records = InventedRecords {} {
  set_time_limit(120s)
  tab = open_tab("/")
  open_late_ticket(tab, 3587)
  expect tab.texts(css(".history .what")).filter(it => it.starts_with("Transferred")) == [
    "Transferred to Billing with 51m left",
    "Transferred to Logistics with 14m left",
    "Transferred to Billing with no time left",
  ]
}

test "the history gives no time left for moving an answered ticket"
    with Records = AwkwardRecords {} {
  tab = open_tab("/")
  tab.click(css(".late-tickets tr:last-child .row-link"))
  expect tab.texts(css(".history .what"))[2] == "Transferred to Billing"
}
