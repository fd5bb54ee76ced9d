// These use the invented quarter, whose lists are many pages long.
import test_tabs { css, open_tab }
import ../records { InventedRecords, Records }
import ../testing/helpers { click_topic }

with test_tabs, Records = InventedRecords {}

test "the late tickets go back to their first page when the period or the topic changes" {
  set_time_limit(120s)
  tab = open_tab("/")
  tab.click("Next page")
  expect tab.has_text(css(".late-tickets"), "11–20 of")
  tab.click("Whole quarter")
  expect tab.has_text(css(".late-tickets"), "1–10 of")
  tab.click("Next page")
  click_topic(tab, "Payments")
  expect tab.has_text(css(".late-tickets"), "1–10 of")
}

test "the late tickets stay on their page when the hours allowed change" {
  set_time_limit(120s)
  tab = open_tab("/")
  tab.click("Next page")
  tab.type("Normal", "12h")
  expect tab.is_visible("11–20 of 132")
}

test "a route's list stays open when the topic changes, and goes back to its first page" {
  set_time_limit(120s)
  tab = open_tab("/")
  tab.click("Front desk to Billing")
  tab.click(css(".route-list [aria-label='Next page']"))
  expect tab.has_text(css(".route-list"), "11–20 of 106")
  click_topic(tab, "Payments")
  expect tab.has_text(css(".route-list"), "1–10 of 83")
}
