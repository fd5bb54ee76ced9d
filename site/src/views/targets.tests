import test_tabs { css, open_tab }
import ../records { Records }
import ../testing/sample { SampleRecords }
import ./backlog { equation }

with test_tabs, Records = SampleRecords {}

test "a longer promise can keep a reply on time or move a miss, but leaves the backlog alone" {
  tab = open_tab("/")
  tab.type("Normal", "12h")
  expect tab.is_visible("1 of 4 replies")

  // With three hours, ticket 3 reaches Engineering with half an hour left.
  tab.type("Urgent", "3h")
  expect tab.texts(css(".team-scores small")) == ["0 of 2", "0 of 1", "1 of 1", "0 of 0"]
  expect equation(tab) == "1 + 6 + 1 − 3 = 5"
}
