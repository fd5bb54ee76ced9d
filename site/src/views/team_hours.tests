import test_tabs { css, open_tab }
import ../records { InventedRecords, Records }
import ../testing/helpers { number }
import ../testing/sample { SampleRecords }

with test_tabs, Records = SampleRecords {}

test "each team's week shows its hours, its holidays and the local hours of its misses" {
  tab = open_tab("/")
  expect tab.is_visible("Billing Chicago, 09:00 to 17:00")
  expect tab.texts(css(".week-billing li"))[0] == "26 Nov Thanksgiving"
  expect tab.count(css(".week-billing .hour")) == 40
  expect tab.count(css(".missed")) == 3

  // Each of these ran out on the stroke of an hour, and so belongs to the hour before.
  expect tab.texts(css(".week-front_desk [aria-label='Thu from 11:00: 1 miss']")) == ["1"]
  expect tab.texts(css(".week-billing [aria-label='Mon from 09:00: 1 miss']")) == ["1"]
  expect tab.texts(css(".week-billing [aria-label='Wed from 12:00: 1 miss']")) == ["1"]
}

test "Billing's worst hour of Black Friday is on the Monday" with Records = InventedRecords {} {
  set_time_limit(120s)
  tab = open_tab("/")
  expect tab.texts(css(".week-billing [aria-label='Mon from 16:00: 32 misses']")) == ["32"]
  expect tab.texts(css(".week-billing .missed")).count(it => number(it) >= 32) == 1
}
