import test_tabs { css, open_tab }
import ../records { InventedRecords, Records }
import ../testing/sample { SampleRecords }
import ./backlog { equation, peaks_shown }

with test_tabs, Records = SampleRecords {}

test "a longer promise can keep a reply on time or move a miss, but leaves the backlog alone" {
  tab = open_tab("/")
  tab.type("Normal", "12h")
  expect tab.is_visible("1 of 4 replies")

  // With three hours, ticket 3 reaches Engineering with half an hour left.
  tab.type("Urgent", "3h")
  expect tab.texts(css(".team-scores small")) == ["0 of 2", "0 of 1", "1 of 1", "0 of 0"]
  expect equation(tab) == "1 + 6 + 1 − 3 = 5"
}

test "one hour for every priority makes most of the quarter late"
    with Records = InventedRecords {} {
  set_time_limit(120s)
  tab = open_tab("/")
  tab.click("Whole quarter")
  for priority in Priority.all { tab.type(priority.label, "1h") }
  expect tab.texts(css(".headline > *"))[..2] == ["76.9%", "3541 of 4,604 replies"]
  expect tab.texts(css(".late-share > .unanswered")) == ["83 unanswered misses, 77.3% with them"]
  expect tab.is_visible("1–10 of 3,624")
  expect peaks_shown(tab)
    == ["Most open: 239 on Mon 30 Nov, 14:37", "Most overdue: 165 on Mon 30 Nov, 16:01"]
}
