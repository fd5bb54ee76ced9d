import test_tabs { BrowserTab, css, open_tab }
import ../records { InventedRecords, Records }
import ../rules/timeline { date }
import ../testing/helpers { click_topic, number, open_day, rows }
import ../testing/sample { SampleRecords }

with test_tabs, Records = SampleRecords {}

fn kinds_shown(tab: BrowserTab) -> List<Text> { tab.texts(css(".handoffs .kinds")) }

fn split_shown(tab: BrowserTab, team: Team) -> Text {
  tab.texts(css(".misses-{team.name} :is(h4, li)")).join(" | ")
}

test "each team's late tickets are counted by kind, and their time is split" {
  tab = open_tab("/")
  expect kinds_shown(tab) == [
    "1 Own 0 Shared 0 Inherited",
    "1 Own 1 Shared 0 Inherited",
    "0 Own 0 Shared 0 Inherited",
    "0 Own 0 Shared 0 Inherited",
  ]
  expect Team.all.map(team => split_shown(tab, team)) == [
    "Front desk 1 late ticket, allowed 2h | Front desk 2h",
    "Billing 2 late tickets, allowed 12h | Front desk 1h | Billing 11h",
    "Engineering 0 late tickets",
    "Logistics 0 late tickets",
  ]
  expect tab.texts(css(".meanings b")) == ["Own:", "Shared:", "Inherited:"]
}

test "the split follows the topic and the hours allowed" {
  tab = open_tab("/")
  click_topic(tab, "Payments")
  expect split_shown(tab, :front_desk) == "Front desk 0 late tickets"
  tab.type("Normal", "1h")
  expect split_shown(tab, :front_desk) == "Front desk 1 late ticket, allowed 1h | Front desk 1h"
}

test "a bar is drawn in proportion to its parts" {
  tab = open_tab("/")
  whole = tab.bounding_box(css(".misses-billing .split-bar")).width
  twelfths = ["front_desk", "billing"].map(team => {
    (12.0 * tab.bounding_box(css(".misses-billing .split-bar .by-{team}")).width / whole).round()
  })

  expect twelfths == [1.0, 11.0]
}

test "the page opens with who used the time of Black Friday's late tickets"
    with Records = InventedRecords {} {
  set_time_limit(120s)
  tab = open_tab("/")
  expect kinds_shown(tab) == [
    "11 Own 0 Shared 0 Inherited",
    "61 Own 73 Shared 5 Inherited",
    "8 Own 3 Shared 0 Inherited",
    "2 Own 3 Shared 7 Inherited",
  ]
  expect split_shown(tab, :logistics)
    == "Logistics 12 late tickets, allowed 62h"
      + " | Front desk 18h 25m | Billing 16h 14m | Logistics 27h 21m"
}

fn add_up(tab: BrowserTab, selector: Str) -> Int { tab.texts(css(selector)).sum(number) }

fn kind_totals(tab: BrowserTab) -> List<Int> {
  [1, 2, 3].map(place => add_up(tab, ".kinds span:nth-child({place}) b"))
}

test "a day with no handoffs still has its late tickets, by kind"
    with Records = InventedRecords {} {
  set_time_limit(120s)
  tab = open_day(date(2026, 11, 29))
  expect tab.is_visible("There were no handoffs in this period.")
  expect kind_totals(tab) == [2, 3, 0]
  expect tab.is_visible("Handoffs made before this period led to 3 of its misses.")
}

test "the routes and the kinds can take in the whole quarter" with Records = InventedRecords {} {
  set_time_limit(120s)
  tab = open_tab("/")
  tab.click("Whole quarter")
  expect rows(tab, :routes)[0] == "Front desk to Engineering | 518 | 126 | 4 | 4h 27m | 113"
  expect rows(tab, :routes).size == 5 and add_up(tab, ".routes td b") == 408
  expect tab.is_visible("Handoffs made before this period led to 7 of its misses.")
  expect kind_totals(tab) == [393, 338, 77]
}
