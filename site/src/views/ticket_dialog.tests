import test_tabs { BrowserTab, css, open_tab, role, wait }
import ../records { InventedRecords, Records }
import ../testing/helpers { click_dot, open_late_ticket, queue_moment }
import ../testing/sample { SampleRecords }

with test_tabs, Records = SampleRecords {}

// Where some marks begin and end, in hours along a strip that's `hours` long.
fn marks(tab: BrowserTab, selector: Str, hours: F64) -> List<(F64, F64)> {
  strip = tab.bounding_box(css(".overlay"))
  tab.bounding_boxes(css(selector)).map(box => {
    from = (box.x - strip.x) / strip.width * hours
    (from.round(), (from + box.width / strip.width * hours).round())
  })
}

test "a ticket says whose clock ran for how long, and who missed" {
  tab = open_tab("/")
  click_dot(tab, 3)
  expect tab.texts(css(".party b")) == ["Front desk", "Engineering", "Customer"]
  expect tab.texts(css(".party small")) == ["ran 2h 30m", "ran 1h", "took 1h"]
  expect tab.is_visible("Missed by Front desk")
  expect tab.texts(css(".verdict")) == [
    "Time ran out with Front desk on Thu 26 Nov, 12:00 (Thu 12:00 in Dublin). "
      + "Engineering replied after 3h 30m on the clock, and 19h 30m in all.",
  ]
  tab.press("escape")
  expect not tab.is_visible(role(:dialog))
  click_dot(tab, 4)
  expect tab.texts(css(".promise .badge")) == ["Kept", "Kept"]
  tab.click("Close")
  expect not tab.is_visible(role(:dialog))
}

test "the strip draws the clock stopped over Thanksgiving, and red once time has run out" {
  tab = open_tab("/")
  tab.type("Day", "Fri 27 Nov")
  click_dot(tab, 2)
  expect marks(tab, ".phase-running:not(.late)", 122.0) == [(0.0, 1.0), (1.0, 7.0), (119.0, 120.0)]
  expect marks(tab, ".piece.late", 122.0) == [(120.0, 122.0)]
  expect marks(tab, ".phase-holiday", 122.0) == [(14.0, 62.0)]
  expect marks(tab, ".deadline", 122.0) == [(120.0, 120.0)]
  expect marks(tab, ".track:nth-child(4) .shift", 122.0) == [(0.0, 7.0), (119.0, 122.0)]
  expect marks(tab, ".track:nth-child(4) .day-off", 122.0).sum(it => it.1 - it.0) == 48.0
  expect tab.count(css(".track:nth-child(2) .day-off")) == 0
}

// The pieces in a lane, as they're read out. The lanes are numbered from the top.
fn lane(tab: BrowserTab, number: Int) -> List<Text> {
  track = ".track:nth-child({2 * number})"
  List
    .filled_by(tab.count(css("{track} > div")), i => css("{track} > .piece:nth-child({i + 1})"))
    .filter(piece => tab.count(piece) == 1)
    .map(piece => tab.attribute(piece, "aria-label") else panic("a piece has no label"))
}

test "each piece is drawn in the lane of the party whose turn it was" {
  tab = open_tab("/")
  click_dot(tab, 3)
  expect tab.texts(css(".party b")) == ["Front desk", "Engineering", "Customer"]
  expect lane(tab, 1) == [
    "Front desk's clock ran for 30m from Thu 26 Nov, 09:00",
    "Front desk's clock ran for 1h 30m from Thu 26 Nov, 10:30",
    "Front desk's clock ran late for 30m from Thu 26 Nov, 12:00",
  ]
  expect lane(tab, 2) == [
    "Engineering's clock ran late for 1h from Thu 26 Nov, 12:30",
    "Engineering was away for 15h from Thu 26 Nov, 13:30",
  ]
  expect lane(tab, 3) == ["Waiting on the customer for 1h from Thu 26 Nov, 09:30"]
}

test "the keyboard can read when a clock ran, and still close the ticket" {
  tab = open_tab("/")
  tab.press_in("#3 Question 3", "enter")
  tab.press_in("Close", "tab")
  wait(1s)
  expect tab.texts(role(:tooltip)) == ["Front desk's clock ran for 30m from Thu 26 Nov, 09:00"]

  // Escape puts away a tooltip first.
  tab.press("escape")
  expect not tab.is_visible(role(:tooltip)) and tab.is_visible(role(:dialog))
  tab.press("escape")
  expect not tab.is_visible(role(:dialog))
}

test "a replay waits while a ticket is open" {
  tab = open_tab("/")
  tab.click("Replay")
  click_dot(tab, 1)
  wait(10s)
  tab.click("Close")
  expect queue_moment(tab).starts_with("Wed 25 Nov") and tab.is_visible("Pause")
}

test "time that runs out as a shift ends is marked then, and turns red the next morning" {
  tab = open_tab("/")
  tab.type("High", "8h")
  click_dot(tab, 5)
  expect marks(tab, ".deadline", 28.0) == [(11.0, 11.0)]
  expect marks(tab, ".piece.late", 28.0) == [(27.0, 28.0)]
}

test "a missed promise gives its kind and each team's part, and a kept one has neither" {
  tab = open_tab("/")
  tab.click("#2 Question 2")
  expect tab.texts(css(".kind"))
    == ["Shared. Other teams used some of the time, up to half. Who used the 8h:"]
  expect tab.texts(css("dialog .parts li")) == ["Front desk 1h", "Billing 7h"]
  tab.click("Close")
  click_dot(tab, 4)
  expect tab.count(css("dialog :is(.kind, .parts)")) == 0
}

test "a verdict allows for a change of the clocks and a holiday" with Records = InventedRecords {} {
  set_time_limit(120s)
  tab = open_tab("/")
  tab.click("Whole quarter")
  open_late_ticket(tab, 2169)
  expect tab.texts(css(".history li"))[0]
    == "Arrived at Front desk Sat 24 Oct, 16:59 Sat 17:59 in Dublin"
  expect tab.texts(css(".verdict"))[0]
    == "Time ran out with Front desk on Tue 27 Oct, 16:00 (Tue 16:00 in Dublin). "
      + "Front desk replied after 8h 4m on the clock, and 2d 23h in all."
}

test "each of an opened ticket's misses has its kind and its parts"
    with Records = InventedRecords {} {
  set_time_limit(120s)
  tab = open_tab("/")
  tab.click("Whole quarter")
  for (id, expected) in [
    (3587, "Missed by Logistics Inherited. Front desk 3h 9m Billing 37m Logistics 14m"),
    (2525, "Missed by Billing Inherited. Front desk 1h 1m Billing 1h 59m Logistics 1h"),
  ] {
    expect misses_of(tab, id) == [expected]
  }

  expect misses_of(tab, 3871) == [
    "Missed by Billing Shared. Front desk 28m Billing 1h 16m Logistics 16m",
    "Missed by Billing Shared. Billing 1h Logistics 1h",
  ]
  expect misses_of(tab, 1554)[1] == "Missed by Billing Own. Billing 4h"
}

fn misses_of(tab: BrowserTab, id: Int) -> List<Text> {
  open_late_ticket(tab, id)
  var misses = List<Text>()
  for text in tab.texts(css(".promise :is(.badge.danger, .kind b, .parts li)")) {
    if text.starts_with("Missed") {
      misses.push(text)
    } else {
      misses[misses.size - 1] += " {text}"
    }
  }

  tab.click("Close")
  misses
}
