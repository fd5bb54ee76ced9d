import test_tabs { BrowserTab, css, open_tab, wait }
import ../records { Records }
import ../rules/timeline { utc }
import ../testing/helpers { number }
import ../testing/sample { SampleRecords }

with test_tabs, Records = SampleRecords {}

pub fn equation(tab: BrowserTab) -> Text { tab.texts(css(".equation dd")).join(" ") }

pub fn peaks_shown(tab: BrowserTab) -> List<Text> { tab.texts(css(".peaks li")) }

// Each corner of a layer's upper edge, as its minute on the time axis and its height.
fn edge(tab: BrowserTab, standing: Standing) -> List<(Int, Int)> {
  points = tab.attribute(css("polygon.is-{standing.name}"), "points") else panic("no layer")
  view_box = tab.attribute(css(".curve > svg"), "viewBox") else panic("no chart")
  width = number(view_box.words().list()[2])
  period = timeline.days(number(tab.value("First day")), number(tab.value("Last day")))
  pairs = points.split(' ').list().map(pair => pair.split(',').list().map(number))
  pairs[1..pairs.size - 1].map(pair => (period.from + pair[0] * period.length() / width, pair[1]))
}

// The height of each layer, from the bottom up, at the chart's point for a minute.
pub fn layers(tab: BrowserTab, moment: Str) -> List<Int> {
  Standing.all.map(standing => {
    edge(tab, standing).first_where(it => it.0 == utc(moment))?.1 else panic("no such point")
  })
}

// The greatest height of a layer, and the first moment at which it's that high.
pub fn top_of(tab: BrowserTab, standing: Standing) -> Text {
  (minute, height) = edge(tab, standing).min_by(it => -it.1) else panic("no points")
  if height == 0 { "0" } else { "{height} on {wording.moment(minute)}" }
}

test "the ledger follows the period" {
  tab = open_tab("/")
  expect equation(tab) == "1 + 6 + 1 − 3 = 5"
  tab.type("First day", "56")
  expect tab.texts(css(".backlog header p")) == ["30 Nov to 2 Dec"]
  expect equation(tab) == "2 + 3 + 1 − 1 = 5"
  tab.click("Whole quarter")
  expect equation(tab) == "0 + 7 + 1 − 5 = 3"
  tab.click("Bad firmware")
  expect equation(tab) == "0 + 0 + 0 − 0 = 0"
}

test "the chart stacks the open tickets by what they were waiting for" {
  tab = open_tab("/")
  expect tab.attribute(css(".curve > svg"), "viewBox") == "0 0 11520 6"
  expect layers(tab, "2026-11-25 00:00") == [0, 0, 0, 1]

  // At 12:59 on Thanksgiving, ticket 3 is overdue and ticket 2 is waiting for Chicago to come back.
  expect layers(tab, "2026-11-26 12:59") == [1, 1, 2, 2]
  expect layers(tab, "2026-12-02 23:59") == [1, 2, 3, 5]
}

test "the axis and the moment's line are placed by the period" {
  tab = open_tab("/")
  expect tab.attribute(css(".backlog .axis span", text: "Fri 27 Nov"), "style") == "left: 25%;"
  tab.type("Day", "Sat 28 Nov")
  expect tab.attribute(css(".playhead"), "style") == "left: 49.99%;"
}

test "choosing a peak, by pointer or keyboard, moves the queue there and stops a replay" {
  tab = open_tab("/")
  (figure, moment) =
    each(("Most open: 5", "Wed 2 Dec, 23:00"), ("Most overdue: 1", "Thu 26 Nov, 12:01"))
  peak = "{figure} on {moment}"
  tab.click("Replay")
  wait(200ms)
  if each(true, false) { tab.click(peak) } else { tab.press_in(peak, "enter") }
  wait(1s)
  expect tab.is_visible("The queue on {moment}") and tab.is_visible("Replay")
}

test "a peak of zero has no minute to choose" {
  tab = open_tab("/")
  expect tab.count(css(".peaks button")) == 2
  tab.click("Bad firmware")
  expect peaks_shown(tab) == ["None were open", "None were overdue"]
  expect tab.count(css(".peaks button")) == 0
}
