import test_tabs { css, open_tab }
import ../records { Records }
import ../testing/helpers { click_topic, rows }
import ../testing/sample { SampleRecords }

with test_tabs, Records = SampleRecords {}

test "choosing a route lists its handoffs, and narrows nothing else" {
  tab = open_tab("/")
  rest = css(".panel:not(.handoffs), .team-misses, .routes")
  before = tab.texts(rest)
  tab.click("Front desk to Billing")
  expect rows(tab, :route_list) == ["#2 Question 2 | Wed 25 Nov, 17:00 | 7h | Yes"]
  tab.click("Front desk to Engineering")
  expect rows(tab, :route_list) == ["#3 Question 3 | Thu 26 Nov, 12:30 | No time left | No"]
  expect tab.texts(css(".routes [aria-expanded=true]")) == ["Front desk to Engineering"]
  expect tab.texts(rest) == before
  tab.click("Front desk to Engineering")
  expect tab.count(css(".route-list")) == 0
}

test "the keyboard can choose a route, open a ticket, and close them both" {
  tab = open_tab("/")
  tab.press_in("Front desk to Engineering", "enter")
  tab.press_in("Front desk to Billing", "enter")
  expect tab.is_focused(css("#route-list-title"))
  tab.press_in(css(".route-list .row-link"), "enter")
  expect tab.texts(css("#ticket-title")) == ["#2 Question 2"]
  tab.press("escape")
  expect tab.is_focused(css(".route-list .row-link"))
  tab.press_in("Close the list", "enter")
  expect tab.count(css(".route-list")) == 0 and tab.is_focused("Front desk to Billing")
}

test "the list stays open when it's emptied, and says so" {
  tab = open_tab("/")
  empty = "No handoff took this route in this period."
  tab.click("Front desk to Billing")
  click_topic(tab, "Account")
  expect tab.is_visible(empty)
  tab.click("All topics")
  expect not tab.is_visible(empty) and rows(tab, :route_list).size == 1
  tab.type("First day", "52")
  expect tab.is_visible(empty) and tab.is_focused("First day")
  tab.click("Close the list")
  expect tab.is_focused(css("#routes-title"))
}
