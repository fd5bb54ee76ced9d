// Every test of a scroll or an interrupted drag. Each chart has to treat those in the same way, and
// a scroll has to be harmless wherever it starts.
import test_tabs { BrowserTab, css, open_tab, wait }
import ./records { Export, InventedRecords, Records, to_export }
import ./rules/ticket { Event, story }
import ./testing/helpers { open_on_touch_screen, queue_moment }
import ./views/arrivals { point_at_day, slider_days, x_of }

// These fill two pages of the late tickets, and two of a route's handoffs.
data LateRecords {}

LateRecords is Records {
  fn exports(self) -> List<Export> {
    List.filled_by(12, id => {
      events = [("2026-11-27 09:00", Event.transferred(:billing)), ("2026-11-27 09:00", :replied)]
      to_export(story(:front_desk, "2026-11-25 09:00", events, id: id))
    })
  }
}

with test_tabs, Records = LateRecords {}

table Chart | selector: Str {
  arrivals  | ".bars"
  backlog   | ".scrubber"
}

type Activity = nothing_yet | looking_back | paging | replaying
type Interruption = escape | scroll | phone_call

fn open_during(activity: Activity) -> BrowserTab {
  tab = open_on_touch_screen()
  match activity {
    :nothing_yet => {}
    :looking_back => tab.type("Day", "Mon 30 Nov")
    :paging => {
      tab.click("Next page")
      tab.click("Front desk to Billing")
      tab.click(css(".route-list [aria-label='Next page']"))
    }
    :replaying => tab.click("Replay")
  }

  tab
}

fn panels(tab: BrowserTab) -> List<Text> { tab.texts(css(".panel")) }

fn begin_drag(tab: BrowserTab, chart: Str, interruption: Interruption) {
  if interruption == :escape {
    tab.point_at(chart, 100.0, 90.0)
    tab.pointer_down()
  } else {
    tab.finger_down(chart, 100.0, 90.0)
  }
}

fn abandon_drag(tab: BrowserTab, chart: Str, interruption: Interruption) {
  match interruption {
    :escape => {
      tab.press("escape")
      tab.point_at(chart, 200.0, 90.0)
      tab.pointer_up()
    }
    :scroll => {
      tab.finger_move(chart, 100.0, 40.0)
      tab.finger_up()
    }
    :phone_call => tab.cancel_touch()
  }
}

test "a drag that's abandoned leaves the whole page as it was" {
  set_time_limit(300s)
  tab = open_during(each(Activity.all))
  for chart in Chart.all {
    for interruption in Interruption.all {
      before = panels(tab)
      begin_drag(tab, css(chart.selector), interruption)
      wait(200ms)
      expect panels(tab) != before
      abandon_drag(tab, css(chart.selector), interruption)
      expect panels(tab) == before
    }
  }
}

test "Escape abandons a drag across the arrivals" {
  tab = open_tab("/")
  point_at_day(tab, 3)
  tab.pointer_down()
  point_at_day(tab, 9)
  expect slider_days(tab) == "3 to 9"
  tab.press("escape")
  point_at_day(tab, 12)
  tab.pointer_up()
  expect slider_days(tab) == "51 to 58"
}

test "the arrivals ignore a second finger, and a canceled touch puts the period back" {
  tab = open_on_touch_screen()
  tab.finger_down(css(".bars"), x_of(tab, 3), 20.0)
  tab.finger_down(css(".bars"), x_of(tab, 70), 20.0, finger: 2)
  expect slider_days(tab) == "3 to 3"
  tab.cancel_touch()
  expect slider_days(tab) == "51 to 58"
}

// A control's own value isn't in its panel's text.
fn choices(tab: BrowserTab) -> List<Text> {
  panels(tab) + ["First day", "Last day", "Day", "Time in UTC", "Team"].map(it => tab.value(it))
}

// Swipes up from a point of the window, and `slant` pixels to the right. Returns whether that
// scrolled the page.
fn swipe_up(tab: BrowserTab, x: F64, y: F64, slant: F64) -> Bool {
  main = tab.bounding_box(css("main"))
  tab.finger_down(css("main"), x - main.x, y - main.y)
  tab.finger_move(css("main"), x - main.x + slant, y - main.y - 96.0)
  tab.finger_up()
  tab.bounding_box(css("main")).y < main.y
}

test "a touch that turns into a scroll changes nothing, whatever it starts on" {
  set_time_limit(300s)
  tab = open_during(each(Activity.all))
  tab.resize(390, 800)

  // A swipe at 45 degrees may be taken for a scroll or for a drag, but never for both.
  for (part, slant) in [(0.1, 0.0), (0.65, 0.0), (0.9, 24.0), (0.3, 96.0), (0.95, -96.0)] {
    for kind in [".bars", ".days-slider", ".scrubber", ".topic", ".time-controls", ".lanes"] {
      tab.scroll_by(css("main"), 0.0, tab.bounding_boxes(css(kind))[0].y - 300.0)
      (box, before) = (tab.bounding_boxes(css(kind))[0], choices(tab))
      if swipe_up(tab, (box.x + part * box.width).round(), (box.y + 12.0).round(), slant) {
        expect (kind, part, choices(tab)) == (kind, part, before)
      } else {
        expect kind == ".days-slider" and slant.abs() == 96.0
      }
    }
  }
}

test "a scroll puts the period back, even if another finger has come and gone" {
  set_time_limit(120s)
  tab = open_during(:paging)
  before = choices(tab)
  for (staying, leaving) in [
    (".bars", ".days-slider"), (".days-slider", ".bars"), (".days-slider", ".days-slider"),
  ] {
    tab.scroll_by(css("main"), 0.0, -2000.0)
    tab.finger_down(css(staying), 100.0, 12.0)
    tab.finger_down(css(leaving), 700.0, 12.0, finger: 2)
    tab.finger_up(finger: 2)
    tab.finger_move(css(staying), 100.0, -60.0)
    tab.finger_up()
    expect (staying, leaving, choices(tab)) == (staying, leaving, before)
  }
}

test "scrolling a phone past the backlog leaves the moment at the period's end" {
  tab = open_on_touch_screen(is_phone: true)
  tab.finger_down(css(".scrubber"), 60.0, 100.0)
  tab.finger_move(css(".scrubber"), 60.0, 10.0)
  tab.finger_up()
  expect queue_moment(tab) == "Wed 2 Dec, 23:59"
  tab.click("Whole quarter")
  expect queue_moment(tab) == "Sun 3 Jan, 23:59"
}

fn period_and_share(tab: BrowserTab) -> List<Text> {
  tab.texts(css(".backlog header p, .headline strong"))
}

test "a scroll that starts on the slider keeps the period, the moment and the late tickets' page"
    with Records = InventedRecords {} {
  set_time_limit(120s)
  tab = open_on_touch_screen(is_phone: true)
  tab.type("Day", "Mon 30 Nov")
  tab.click("Next page")
  slider = css(".days-slider")

  // The last two are on the thumbs.
  for part in [0.1, 0.9, 0.535, 0.66] {
    tab.tap(css("h1"))
    (x, top) = (part * tab.bounding_box(slider).width, tab.bounding_box(slider).y)
    tab.finger_down(slider, x, 12.0)
    tab.finger_move(slider, x, -100.0)
    tab.finger_up()
    expect tab.bounding_box(slider).y < top
    expect period_and_share(tab) == ["25 Nov to 2 Dec", "28.5%"]
    expect tab.value("First day") == "51" and tab.value("Last day") == "58"
    expect tab.is_visible("The queue on Mon 30 Nov, 23:59") and tab.is_visible("11–20 of 173")
  }
}

test "a tap on the slider chooses a period, and so does a sideways drag"
    with Records = InventedRecords {} {
  set_time_limit(120s)
  tab = open_on_touch_screen(is_phone: true)
  tab.click("Next page")
  slider = css(".days-slider")
  width = tab.bounding_box(slider).width
  tab.finger_down(slider, 0.1 * width, 12.0)
  tab.finger_up()
  expect period_and_share(tab) == ["13 Oct to 2 Dec", "17.5%"]
  expect tab.has_text(css(".late-tickets"), "1–10 of")
  tab.finger_down(slider, 0.9 * width, 12.0)
  tab.finger_move(slider, width, 12.0)
  expect period_and_share(tab)[0] == "13 Oct to 3 Jan"
  tab.finger_up()
  expect period_and_share(tab)[0] == "13 Oct to 3 Jan"
}

test "a period that's dragged and let go turns back the late tickets, and lets a replay go on" {
  set_time_limit(120s)
  tab = open_during(:paging)
  tab.click("Replay")
  width = tab.bounding_box(css(".bars")).width
  tab.point_at(css(".bars"), 1.0, 90.0)
  tab.pointer_down()
  tab.point_at(css(".bars"), width - 1.0, 90.0)
  tab.pointer_up()
  expect tab.has_text(css(".late-tickets"), "1–10 of 12")
  expect tab.has_text(css(".route-list"), "1–10 of 12")
  expect queue_moment(tab).starts_with("Wed 25 Nov")
  wait(300ms)
  expect queue_moment(tab).starts_with("Thu 26 Nov")
}

test "a second finger neither moves a drag nor ends it" {
  set_time_limit(120s)
  chart = css(each(Chart.all).selector)
  tab = open_during(:nothing_yet)
  tab.finger_down(chart, 100.0, 90.0)
  held = panels(tab)
  tab.finger_down(chart, 300.0, 90.0, finger: 2)
  tab.finger_up(finger: 2)
  expect panels(tab) == held
  tab.finger_move(chart, 200.0, 90.0)
  expect panels(tab) != held
}

test "a drag ends where it is when the window is left" {
  set_time_limit(120s)
  chart = css(each(Chart.all).selector)
  tab = open_during(:nothing_yet)
  tab.point_at(chart, 100.0, 90.0)
  tab.pointer_down()
  held = panels(tab)
  tab.hide()
  tab.show()
  tab.point_at(chart, 200.0, 90.0)
  expect panels(tab) == held
}
