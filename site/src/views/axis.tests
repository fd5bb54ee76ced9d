import test_tabs { BrowserTab, css, open_tab }
import ../records { Export, InventedRecords, Records, to_export }
import ../rules/ticket { story }
import ../rules/timeline { utc }
import ../testing/helpers { click_dot, open_late_ticket }
import ../testing/sample { SampleRecords }

// One late ticket, whose later promises begin at many times of day, and last up to three days.
data VariedRecords {}

VariedRecords is Records {
  fn exports(self) -> List<Export> {
    var ticket = to_export(story(:billing, "2026-11-24 09:00", [("2026-11-26 09:00", :replied)]))
    var midnight = utc("2026-11-27 00:00")
    for hours in [3, 6, 18, 36, 72] {
      for sixths_before in [1, 2, 3] {
        from = midnight - sixths_before * hours * hour / 6
        ticket.events += [(from, :followed_up), (from + hours * hour, :replied)]
        midnight += (hours / 24 + 1) * day_length
      }

      midnight += day_length
    }

    [ticket]
  }
}

with test_tabs, Records = VariedRecords {}

// The labels that can be seen on each axis in `scope`. None may touch the next, or be cut off.
fn legible_labels(tab: BrowserTab, scope: Str) -> List<List<Text>> {
  texts = tab.texts(css("{scope} .axis small"))
  boxes = tab.bounding_boxes(css("{scope} .axis small"))
  tab.bounding_boxes(css("{scope} .axis")).map(axis => {
    var labels = List<Text>(), edge = axis.x - 2.0
    for i, box in boxes {
      if (box.y - axis.y).abs() > 1.0 { continue }
      labels.push(texts[i])
      expect box.x > edge + 1.0
      edge = box.x + box.width
    }

    expect edge <= axis.x + axis.width
    labels
  })
}

test "a narrow axis drops times of day, and never a date that's between them" {
  set_time_limit(120s)
  tab = open_tab("/")
  tab.click(css(".late-tickets tr:first-child .row-link"))
  wide = tab.texts(css(".strip .axis span"))
  tab.resize(500, 800)
  expect not tab.overflows_horizontally(css("dialog"))
  narrow = tab.texts(css(".strip .axis span"))
  dates = wide.filter(label => not label.has(':'))
  expect dates.size >= 15 and narrow.size < wide.size
  expect narrow.filter(label => not label.has(':')) == dates
}

// One ticket, with promises from under an hour to eight weeks long, at several times of day.
data CrowdedRecords {}

CrowdedRecords is Records {
  fn exports(self) -> List<Export> {
    var ticket = to_export(story(:billing, "2025-01-06 09:00", [("2025-01-06 09:01", :replied)]))
    var from = utc("2025-01-07 00:00")
    for step in [10, 30, 60, 180, 360, 720, 1440, 2880, 10_080] {
      for steps in [5, 6, 7, 8, 8, 8, 8] {
        from += step * 2 / 3
        ticket.events += [(from, :followed_up), (from + steps * step, :replied)]
        from += steps * step
      }
    }

    [ticket]
  }
}

// A label is closest to the next just above a width at which more of them are shown.
const widths = [320, 339, 340, 360, 385, 386, 390, 491, 492, 640, 705, 795, 796, 992, 1100, 1280]

test "at any width, a strip of any length has labels that can be read"
    with Records = CrowdedRecords {} {
  set_time_limit(240s)
  tab = open_tab("/")
  tab.click(css(".dot"))
  for width in widths {
    tab.resize(width, 800)
    strips = legible_labels(tab, ".strip")
    expect strips.size == 64 and strips.all(labels => not labels.is_empty())
  }
}

test "at any width, the charts of any period have labels that can be read" {
  set_time_limit(240s)
  tab = open_tab("/")
  tab.type("Last day", "90")
  for length in [91, 56, 35, 16, 15, 8, 7, 4, 3, 2, 1] {
    tab.type("First day", "{91 - length}")
    for width in widths {
      tab.resize(width, 800)
      expect legible_labels(tab, ".chart").map(labels => labels.is_empty()) == [false, false]
    }
  }
}

test "the page has the widths that the ticks are chosen by" with Records = CrowdedRecords {} {
  set_time_limit(240s)
  rem = 16.0
  tab = open_tab("/")
  tab.click(css(".dot"))
  for width in widths[..] + [991, 1920] {
    tab.resize(width, 800)
    axes = tab.bounding_boxes(css(".axis")).map(axis => axis.width / rem)
    expect axes.all(it => narrowest_axis <= it <= widest_axis)
    expect tab.bounding_boxes(css(".axis small")).all(label => label.width / rem <= label_width)

    // The style sheet drops ticks just when there's no room for that many labels.
    room = tab.bounding_boxes(css(".strip .axis"))[0].width / rem / label_width
    for (kept, share) in [("second", 1), ("fourth", 2), ("main", 4)] {
      has_others = not tab.texts(css(".strip .axis span:not(.{kept})")).is_empty()
      expect (width, kept, has_others) == (width, kept, room >= F64(most_ticks / share))
    }
  }
}

test "a phone's axis keeps its date when it has no room for every label"
    with Records = SampleRecords {} {
  tab = open_tab("/")
  tab.resize(500, 800)
  click_dot(tab, 3)
  expect not tab.overflows_horizontally(css("dialog"))
  expect tab.texts(css(".strip .axis span")) == ["12:00", "18:00", "Fri 27 Nov"]
}

test "a tick shows with its whole label, or not at all" with Records = InventedRecords {} {
  set_time_limit(120s)
  tab = open_tab("/")
  tab.click("Whole quarter")

  // Each last tick is on 28 December, and only has room in the wider of its two windows.
  for (panel, width, count) in [
    (".backlog", 1280, 6), (".backlog", 1440, 7), (".arrivals", 390, 6), (".arrivals", 1280, 13),
  ] {
    tab.resize(width, 800)
    axis = tab.bounding_box(css("{panel} .axis"))
    shown = tab.bounding_boxes(css("{panel} .axis small")).filter(it => it.y < axis.y + axis.height)
    expect (panel, width, shown.size) == (panel, width, count)
    expect shown.all(it => it.x + it.width <= axis.x + axis.width)
  }
}

test "each strip has a label on a phone, and none touches another or is cut off"
    with Records = InventedRecords {} {
  set_time_limit(120s)
  tab = open_tab("/")
  tab.click("Whole quarter")
  for id in [2770, 3578, 3587] {
    open_late_ticket(tab, id)
    for width in [320, 360, 390] {
      tab.resize(width, 800)
      expect legible_labels(tab, ".strip").all(labels => not labels.is_empty())
    }

    tab.click("Close")
  }
}

test "a long strip keeps all its dates on a laptop" with Records = InventedRecords {} {
  set_time_limit(120s)
  tab = open_tab("/")
  open_late_ticket(tab, 2770)
  expect legible_labels(tab, ".strip").map(labels => labels.join(", ")) == [
    "Tue 10 Nov, Thu 12 Nov, Sat 14 Nov, Mon 16 Nov, "
      + "Wed 18 Nov, Fri 20 Nov, Sun 22 Nov, Tue 24 Nov",
  ]
}
