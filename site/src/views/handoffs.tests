import test_tabs { BrowserTab, css, open_tab }
import ../records { Records }
import ../testing/helpers { click_topic }
import ../testing/sample { SampleRecords }

with test_tabs, Records = SampleRecords {}

pub fn kinds_shown(tab: BrowserTab) -> List<Text> { tab.texts(css(".handoffs .kinds")) }

pub fn split_shown(tab: BrowserTab, team: Team) -> Text {
  tab.texts(css(".misses-{team.name} :is(h4, li)")).join(" | ")
}

test "each team's late tickets are counted by kind, and their time is split" {
  tab = open_tab("/")
  expect kinds_shown(tab) == [
    "1 Own 0 Shared 0 Inherited",
    "1 Own 1 Shared 0 Inherited",
    "0 Own 0 Shared 0 Inherited",
    "0 Own 0 Shared 0 Inherited",
  ]
  expect Team.all.map(team => split_shown(tab, team)) == [
    "Front desk 1 late ticket, allowed 2h | Front desk 2h",
    "Billing 2 late tickets, allowed 12h | Front desk 1h | Billing 11h",
    "Engineering 0 late tickets",
    "Logistics 0 late tickets",
  ]
  expect tab.texts(css(".meanings b")) == ["Own:", "Shared:", "Inherited:"]
}

test "the split follows the topic and the hours allowed" {
  tab = open_tab("/")
  click_topic(tab, "Payments")
  expect split_shown(tab, :front_desk) == "Front desk 0 late tickets"
  tab.type("Normal", "1h")
  expect split_shown(tab, :front_desk) == "Front desk 1 late ticket, allowed 1h | Front desk 1h"
}

test "a bar is drawn in proportion to its parts" {
  tab = open_tab("/")
  whole = tab.bounding_box(css(".misses-billing .split-bar")).width
  twelfths = ["front_desk", "billing"].map(team => {
    (12.0 * tab.bounding_box(css(".misses-billing .split-bar .by-{team}")).width / whole).round()
  })

  expect twelfths == [1.0, 11.0]
}
