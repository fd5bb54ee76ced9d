import test_tabs { BrowserTab, css, open_tab, wait }
import ../invented/quarter { Incident }
import ../records { InventedRecords, Records, invented_tickets }
import ../rules/ticket { Event }
import ../rules/timeline { date, utc }
import ../testing/helpers { click_topic, number, open_day, open_days, queue_summary }
import ../testing/sample { SampleRecords }

with test_tabs, Records = SampleRecords {}

pub fn equation(tab: BrowserTab) -> Text { tab.texts(css(".equation dd")).join(" ") }

pub fn peaks_shown(tab: BrowserTab) -> List<Text> { tab.texts(css(".peaks li")) }

// Each corner of a layer's upper edge, as its minute on the time axis and its height.
fn edge(tab: BrowserTab, standing: Standing) -> List<(Int, Int)> {
  points = tab.attribute(css("polygon.is-{standing.name}"), "points") else panic("no layer")
  view_box = tab.attribute(css(".curve > svg"), "viewBox") else panic("no chart")
  width = number(view_box.words().list()[2])
  period = timeline.days(number(tab.value("First day")), number(tab.value("Last day")))
  pairs = points.split(' ').list().map(pair => pair.split(',').list().map(number))
  pairs[1..pairs.size - 1].map(pair => (period.from + pair[0] * period.length() / width, pair[1]))
}

// The height of each layer, from the bottom up, at the chart's point for a minute.
pub fn layers(tab: BrowserTab, moment: Str) -> List<Int> {
  Standing.all.map(standing => {
    edge(tab, standing).first_where(it => it.0 == utc(moment))?.1 else panic("no such point")
  })
}

// The greatest height of a layer, and the first moment at which it's that high.
fn top_of(tab: BrowserTab, standing: Standing) -> Text {
  (minute, height) = edge(tab, standing).min_by(it => -it.1) else panic("no points")
  if height == 0 { "0" } else { "{height} on {wording.moment(minute)}" }
}

test "the ledger follows the period" {
  tab = open_tab("/")
  expect equation(tab) == "1 + 6 + 1 − 3 = 5"
  tab.type("First day", "56")
  expect tab.texts(css(".backlog header p")) == ["30 Nov to 2 Dec"]
  expect equation(tab) == "2 + 3 + 1 − 1 = 5"
  tab.click("Whole quarter")
  expect equation(tab) == "0 + 7 + 1 − 5 = 3"
  tab.click("Bad firmware")
  expect equation(tab) == "0 + 0 + 0 − 0 = 0"
}

test "the chart stacks the open tickets by what they were waiting for" {
  tab = open_tab("/")
  expect tab.attribute(css(".curve > svg"), "viewBox") == "0 0 11520 6"
  expect layers(tab, "2026-11-25 00:00") == [0, 0, 0, 1]

  // At 12:59 on Thanksgiving, ticket 3 is overdue and ticket 2 is waiting for Chicago to come back.
  expect layers(tab, "2026-11-26 12:59") == [1, 1, 2, 2]
  expect layers(tab, "2026-12-02 23:59") == [1, 2, 3, 5]
}

test "the axis and the moment's line are placed by the period" {
  tab = open_tab("/")
  expect tab.attribute(css(".backlog .axis span", text: "Fri 27 Nov"), "style") == "left: 25%;"
  tab.type("Day", "Sat 28 Nov")
  expect tab.attribute(css(".playhead"), "style") == "left: 49.99%;"
}

test "choosing a peak, by pointer or keyboard, moves the queue there and stops a replay" {
  tab = open_tab("/")
  (figure, moment) =
    each(("Most open: 5", "Wed 2 Dec, 23:00"), ("Most overdue: 1", "Thu 26 Nov, 12:01"))
  peak = "{figure} on {moment}"
  tab.click("Replay")
  wait(200ms)
  if each(true, false) { tab.click(peak) } else { tab.press_in(peak, "enter") }
  wait(1s)
  expect tab.is_visible("The queue on {moment}") and tab.is_visible("Replay")
}

test "a peak of zero has no minute to choose" {
  tab = open_tab("/")
  expect tab.count(css(".peaks button")) == 2
  tab.click("Bad firmware")
  expect peaks_shown(tab) == ["None were open", "None were overdue"]
  expect tab.count(css(".peaks button")) == 0
}

test "each incident's ledger matches a count of the bare events" with Records = InventedRecords {} {
  set_time_limit(120s)
  steps = invented_tickets().flat_map(ticket => ticket.history)
  tab = open_tab("/")
  for incident in Incident.all {
    period = timeline.days(incident.first, incident.last)
    before = steps.filter(step => step.at < period.from).map(step => step.event)
    during = steps.filter(step => period.has(step.at)).map(step => step.event)
    [arrived, reopened, closed] = [Event.arrived, :reopened, :closed].map(
      event => during.count(it => it == event)
    ) else panic("there are three")
    (opening, closing) = (still_open(before), still_open(before + during))
    tab.click(incident.label)
    expect equation(tab) == "{opening} + {arrived} + {reopened} − {closed} = {closing}"
    expect tab.count(css(".dot")) == closing
  }
}

fn still_open(events: [Event]) -> Int {
  events.count(it => it is :arrived | :reopened) - events.count(it => it == :closed)
}

test "the quarter's peaks are found to the minute, and follow the hours allowed"
    with Records = InventedRecords {} {
  set_time_limit(120s)
  tab = open_tab("/")
  tab.click("Whole quarter")
  open = "Most open: 239 on Mon 30 Nov, 14:37"
  overdue = "Most overdue: 79 on Tue 1 Dec, 15:28"
  expect peaks_shown(tab) == [open, overdue]
  tab.click(overdue)
  expect queue_summary(tab)
    == "The queue on Tue 1 Dec, 15:28: 181 open, 79 overdue, 5 of them waiting on the customer."
  tab.click(open)
  expect queue_summary(tab).starts_with("The queue on Mon 30 Nov, 14:37: 239 open,")
  tab.type("Normal", "24h")
  expect peaks_shown(tab) == [open, "Most overdue: 33 on Mon 30 Nov, 19:01"]
}

test "a peak can be in the period's first minute" with Records = InventedRecords {} {
  set_time_limit(120s)
  expect peaks_shown(open_day(date(2027, 1, 3)))
    == ["Most open: 138 on Sun 3 Jan, 23:05", "Most overdue: 4 on Sun 3 Jan, 00:00"]
}

test "the peaks follow the topic" with Records = InventedRecords {} {
  set_time_limit(120s)
  tab = open_day(date(2026, 10, 5))
  click_topic(tab, "Account")
  expect peaks_shown(tab) == ["Most open: 16 on Mon 5 Oct, 05:57", "None were overdue"]
}

// The layers are stacked, so the last one's edge is all the open tickets.
fn tops(tab: BrowserTab) -> List<Text> { [top_of(tab, :customer), top_of(tab, :overdue)] }

test "the quarter's chart passes through both peaks, for all teams and for one"
    with Records = InventedRecords {} {
  set_time_limit(120s)
  tab = open_tab("/")
  tab.click("Whole quarter")
  expect tops(tab) == ["239 on Mon 30 Nov, 14:37", "79 on Tue 1 Dec, 15:28"]
  expect tab.texts(css(".curve .gridline")) == ["0", "120", "240"]
  tab.type("Team", "Billing")
  expect tops(tab) == ["147 on Mon 30 Nov, 13:53", "74 on Tue 1 Dec, 15:28"]
  expect tab.texts(css(".curve .gridline")) == ["0", "80", "160"]
}

test "a topic's chart passes through its peaks, and is flat if none were open"
    with Records = InventedRecords {} {
  set_time_limit(120s)
  tab = open_tab("/")
  tab.click("Whole quarter")
  click_topic(tab, "Account")
  expect tops(tab) == ["37 on Tue 29 Dec, 05:02", "4 on Tue 29 Dec, 12:01"]
  tab.type("Team", "Billing")
  expect tops(tab) == ["0", "0"]
}

test "the chart doesn't pass its peak, even if more were open just before the period"
    with Records = InventedRecords {} {
  set_time_limit(120s)
  tab = open_days(date(2026, 11, 28), date(2026, 11, 29))
  tab.type("Team", "Engineering")
  expect equation(tab).starts_with("23 + ") and tops(tab)[0] == "22 on Sat 28 Nov, 00:00"
}

test "a team's scale fits a peak that's between the curve's regular points"
    with Records = InventedRecords {} {
  set_time_limit(120s)
  tab = open_tab("/")
  click_topic(tab, "App and firmware")
  tab.type("Team", "Engineering")
  tab.click("Whole quarter")
  expect peaks_shown(tab)[0] == "Most open: 124 on Wed 11 Nov, 09:37"
  expect tab.texts(css(".curve .gridline")) == ["0", "70", "140"]
}
