import test_tabs { becomes_true, css, open_tab }
import ../invented/quarter
import ../records { InventedRecords, Records, invented_cases }
import ../rules/timeline
import ../testing/helpers { click_topic, rows }
import ../testing/sample { SampleRecords }

with test_tabs, Records = SampleRecords {}

test "the misses are listed worst first, as they stood at the end of the period" {
  tab = open_tab("/")
  expect rows(tab, :late_tickets) == [
    "#5 Question 5 | Payments | High | Billing | Own | 0m | Wed 2 Dec, 19:00 | 4h | Still waiting",
    "#2 Question 2 | Payments | Normal | Billing | Shared | 1h | Mon 30 Nov, 16:00 | 2h | Answered by Billing",
    "#3 Question 3 | App and firmware | Urgent | Front desk | Own | 0m | Thu 26 Nov, 12:00 | 1h 30m | Answered by Engineering",
  ]
  expect tab.texts(css(".late-tickets > header p"))[0]
    .starts_with("2 answered late, 0 closed unanswered, and 1 still waiting at the end of 2 Dec.")
  tab.type("Last day", "59")
  tab.type("First day", "59")
  expect rows(tab, :late_tickets) == [
    "#5 Question 5 | Payments | High | Billing | Own | 0m | Wed 2 Dec, 19:00 | 5h | Answered by Billing",
  ]
}

test "a row opens its ticket, and gets the focus back afterward" {
  tab = open_tab("/")
  tab.click("#2 Question 2")
  expect tab.is_visible("Missed by Billing")
  tab.press("escape")
  expect tab.is_focused("#2 Question 2")
}

test "a topic with no misses says so" {
  tab = open_tab("/")
  click_topic(tab, "Account")
  expect tab.is_visible("Nothing was late in this period.")
}

test "sorting by priority puts the most urgent first" {
  tab = open_tab("/")
  tab.click(css("th button", text: "Priority"))
  expect tab.texts(css(".late-tickets .row-link"))
    == ["#3 Question 3", "#5 Question 5", "#2 Question 2"]
}

test "a priority can be filtered by, or searched for" {
  tab = open_tab("/")
  if each(true, false) {
    tab.click("Filter by Priority")
    tab.click(css(".late-tickets label", showing: "Urgent"))
  } else {
    tab.type("Search", "Urgent")
  }

  expect becomes_true(1s, () => tab.texts(css(".late-tickets .row-link")) == ["#3 Question 3"])
}

test "each miss has a key of its own, though misses share tickets and deadlines" {
  cases = invented_cases()
  late = lateness.late_tickets(cases, timeline.days(0, quarter.last_day)).map(to_row)
  expect Set.of(late.map(row => row.id)).size < late.size
  expect Set.of(late.map(row => row.ran_out_at)).size < late.size
  expect Set.of(late.map(row_key)).size == late.size
}

test "a search doesn't read the kinds" with Records = InventedRecords {} {
  set_time_limit(120s)
  tab = open_tab("/")
  expect tab.is_visible("1–10 of 173")
  tab.type("Search", "Inherited")
  expect becomes_true(1s, () => tab.count(css(".late-tickets .row-link")) == 0)
}
