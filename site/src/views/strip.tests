import test_tabs { BrowserTab, css, open_tab }
import ../records { Records }
import ../testing/helpers { click_dot }
import ../testing/sample { SampleRecords }

with test_tabs, Records = SampleRecords {}

// Where some marks begin and end, in hours along a strip that's `hours` long.
fn marks(tab: BrowserTab, selector: Str, hours: F64) -> List<(F64, F64)> {
  strip = tab.bounding_box(css(".overlay"))
  tab.bounding_boxes(css(selector)).map(box => {
    from = (box.x - strip.x) / strip.width * hours
    (from.round(), (from + box.width / strip.width * hours).round())
  })
}

test "the strip draws the clock stopped over Thanksgiving, and red once time has run out" {
  tab = open_tab("/")
  tab.type("Day", "Fri 27 Nov")
  click_dot(tab, 2)
  expect marks(tab, ".phase-running:not(.late)", 122.0) == [(0.0, 1.0), (1.0, 7.0), (119.0, 120.0)]
  expect marks(tab, ".piece.late", 122.0) == [(120.0, 122.0)]
  expect marks(tab, ".phase-holiday", 122.0) == [(14.0, 62.0)]
  expect marks(tab, ".deadline", 122.0) == [(120.0, 120.0)]
  expect marks(tab, ".track:nth-child(4) .shift", 122.0) == [(0.0, 7.0), (119.0, 122.0)]
  expect marks(tab, ".track:nth-child(4) .day-off", 122.0).sum(it => it.1 - it.0) == 48.0
  expect tab.count(css(".track:nth-child(2) .day-off")) == 0
}

test "time that runs out as a shift ends is marked then, and turns red the next morning" {
  tab = open_tab("/")
  tab.type("High", "8h")
  click_dot(tab, 5)
  expect marks(tab, ".deadline", 28.0) == [(11.0, 11.0)]
  expect marks(tab, ".piece.late", 28.0) == [(27.0, 28.0)]
}

// The pieces in a lane, as they're read out. The lanes are numbered from the top.
fn lane(tab: BrowserTab, number: Int) -> List<Text> {
  track = ".track:nth-child({2 * number})"
  List
    .filled_by(tab.count(css("{track} > div")), i => css("{track} > .piece:nth-child({i + 1})"))
    .filter(piece => tab.count(piece) == 1)
    .map(piece => tab.attribute(piece, "aria-label") else panic("a piece has no label"))
}

test "each piece is drawn in the lane of the party whose turn it was" {
  tab = open_tab("/")
  click_dot(tab, 3)
  expect tab.texts(css(".party b")) == ["Front desk", "Engineering", "Customer"]
  expect lane(tab, 1) == [
    "Front desk's clock ran for 30m from Thu 26 Nov, 09:00",
    "Front desk's clock ran for 1h 30m from Thu 26 Nov, 10:30",
    "Front desk's clock ran late for 30m from Thu 26 Nov, 12:00",
  ]
  expect lane(tab, 2) == [
    "Engineering's clock ran late for 1h from Thu 26 Nov, 12:30",
    "Engineering was away for 15h from Thu 26 Nov, 13:30",
  ]
  expect lane(tab, 3) == ["Waiting on the customer for 1h from Thu 26 Nov, 09:30"]
}
