import test_tabs { css, open_tab }
import ../records { InventedRecords, Records }
import ../testing/helpers { click_topic, rows }
import ../testing/sample { SampleRecords }

with test_tabs, Records = SampleRecords {}

test "choosing a route lists its handoffs, and narrows nothing else" {
  tab = open_tab("/")
  rest = css(".panel:not(.handoffs), .team-misses, .routes")
  before = tab.texts(rest)
  tab.click("Front desk to Billing")
  expect rows(tab, :route_list) == ["#2 Question 2 | Wed 25 Nov, 17:00 | 7h | Yes"]
  tab.click("Front desk to Engineering")
  expect rows(tab, :route_list) == ["#3 Question 3 | Thu 26 Nov, 12:30 | No time left | No"]
  expect tab.texts(css(".routes [aria-expanded=true]")) == ["Front desk to Engineering"]
  expect tab.texts(rest) == before
  tab.click("Front desk to Engineering")
  expect tab.count(css(".route-list")) == 0
}

test "the keyboard can choose a route, open a ticket, and close them both" {
  tab = open_tab("/")
  tab.press_in("Front desk to Engineering", "enter")
  tab.press_in("Front desk to Billing", "enter")
  expect tab.is_focused(css("#route-list-title"))
  tab.press_in(css(".route-list .row-link"), "enter")
  expect tab.texts(css("#ticket-title")) == ["#2 Question 2"]
  tab.press("escape")
  expect tab.is_focused(css(".route-list .row-link"))
  tab.press_in("Close the list", "enter")
  expect tab.count(css(".route-list")) == 0 and tab.is_focused("Front desk to Billing")
}

test "the list stays open when it's emptied, and says so" {
  tab = open_tab("/")
  empty = "No handoff took this route in this period."
  tab.click("Front desk to Billing")
  click_topic(tab, "Account")
  expect tab.is_visible(empty)
  tab.click("All topics")
  expect not tab.is_visible(empty) and rows(tab, :route_list).size == 1
  tab.type("First day", "52")
  expect tab.is_visible(empty) and tab.is_focused("First day")
  tab.click("Close the list")
  expect tab.is_focused(css("#routes-title"))
}

test "every one of a route's handoffs can be reached, with the least time left first"
    with Records = InventedRecords {} {
  set_time_limit(120s)
  tab = open_tab("/")
  tab.click("Logistics to Billing")
  var listed = rows(tab, :route_list)
  for _ in 0..2 {
    tab.click(css(".route-list [aria-label='Next page']"))
    listed += rows(tab, :route_list)
  }

  expect listed.size == 22 and Set.of(listed).size == 22
  expect listed[0].starts_with("#3298 ")
  expect listed[0].ends_with("| Wed 25 Nov, 21:39 | No time left | No")
  expect listed[2..4].all(row => row.starts_with("#3217 "))
  expect listed[8].starts_with("#3440 ") and listed[8].ends_with("| Mon 30 Nov, 20:12 | 3m | Yes")
  expect listed[..8].all(row => row.ends_with("| No"))
  tab.type("Normal", "24h")
  expect tab.is_visible("Handoffs from Logistics to Billing")
  expect rows(tab, :routes).has("Logistics to Billing | 22 | 3 | 6 | 1h 32m | 7")
  tab.click("Front desk to Billing")
  expect tab.has_text(css(".route-list"), "1–10 of 106")
}
