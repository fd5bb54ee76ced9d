import test_tabs { css, open_tab }
import ../records { InventedRecords, Records }
import ../testing/helpers { click_topic }
import ../testing/sample { SampleRecords }
import ./backlog { equation }

with test_tabs, Records = SampleRecords {}

test "each topic shows its own arrivals and share for the period, whichever is chosen" {
  tab = open_tab("/")
  click_topic(tab, "Payments")
  expect tab.texts(css(".topic > small")) == ["2 new", "1 new", "2 new", "0 new", "1 new", "0 new"]
  expect tab.texts(css(".topic b")) == ["0.0%", "100.0%", "100.0%", "–", "–", "–"]
}

test "a topic narrows the arrivals, the backlog and the share, until it's clicked again" {
  tab = open_tab("/")
  click_topic(tab, "Payments")
  expect tab.is_visible("Only Payments")
  expect tab.texts(css(".bars .gridline")) == ["0", "1", "2"]
  expect equation(tab) == "0 + 2 + 0 − 1 = 1"
  expect tab.is_visible("1 of 1 reply")
  if each(true, false) { click_topic(tab, "Payments") } else { tab.click("All topics") }
  expect equation(tab) == "1 + 6 + 1 − 3 = 5"
}

test "Backlog and Answered late name the topic while one is chosen" {
  tab = open_tab("/")
  badges = css(":is(.backlog, .late-share) > header .badge")
  click_topic(tab, "Payments")
  expect tab.texts(badges) == ["Payments", "Payments"]
  tab.click("All topics")
  expect tab.count(badges) == 0
}

test "the page opens with each topic's arrivals and share for Black Friday"
    with Records = InventedRecords {} {
  set_time_limit(120s)
  expect open_tab("/").texts(css(".topic")) == [
    "Account 58 new 5.6% late",
    "App and firmware 52 new 14.3% late",
    "Payments 191 new 49.1% late",
    "Refunds 34 new 64.3% late",
    "Deliveries 53 new 9.2% late",
    "Repairs 29 new 6.7% late",
  ]
}
