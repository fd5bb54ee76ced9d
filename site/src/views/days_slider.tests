import test_tabs { BrowserTab, open_tab }
import ../records { Records }
import ../testing/sample { SampleRecords }

with test_tabs, Records = SampleRecords {}

test "a screen reader hears the slider's days as dates, however they were chosen" {
  tab = open_tab("/")
  expect spoken(tab) == ["Wed 25 Nov", "Wed 2 Dec"]
  tab.type("First day", "56")
  expect spoken(tab) == ["Mon 30 Nov", "Wed 2 Dec"]
  tab.click("Whole quarter")
  expect spoken(tab) == ["Mon 5 Oct", "Sun 3 Jan"]
}

fn spoken(tab: BrowserTab) -> List<Text?> {
  ["First day", "Last day"].map(thumb => tab.attribute(thumb, "aria-valuetext"))
}
