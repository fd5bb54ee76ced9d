import test_tabs { BrowserTab, css, open_tab }
import ../records { Records }
import ../sample { SampleRecords }

with test_tabs, Records = SampleRecords {}

pub fn routes_shown(tab: BrowserTab) -> List<Text> {
  tab.texts(css(".routes td")).filter(it => not it.is_empty()).chunks(6).map(row => row.join(" | "))
}

test "the routes follow the hours allowed and the topic" {
  tab = open_tab("/")
  expect routes_shown(tab) == [
    "Front desk to Billing | 1 | 0 | 0 | 7h | 1",
    "Front desk to Engineering | 1 | 0 | 1 | 0m | 0",
  ]
  tab.type("Urgent", "3h")
  tab.click(css(".topic", showing: "App and firmware"))
  expect routes_shown(tab) == ["Front desk to Engineering | 1 | 0 | 0 | 30m | 1"]
}

test "a period with no handoffs says so, and counts the misses that earlier ones led to" {
  tab = open_tab("/")
  expect tab.count(css(".earlier")) == 0
  tab.type("First day", "54")
  expect tab.is_visible("There were no handoffs in this period.")
  expect tab.texts(css(".earlier")) == ["Handoffs made before this period led to 1 of its misses."]
}
