// Every chart that can be dragged has to treat an interrupted drag in the same way.
import test_tabs { BrowserTab, css, open_blank_tab, wait }
import ./records { Export, Records, to_export }
import ./rules/ticket { Event, story }

// These fill two pages of the late tickets, and two of a route's handoffs.
data LateRecords {}

LateRecords is Records {
  fn exports(self) -> List<Export> {
    List.filled_by(12, id => {
      events = [("2026-11-27 09:00", Event.transferred(:billing)), ("2026-11-27 09:00", :replied)]
      to_export(story(:front_desk, "2026-11-25 09:00", events, id: id))
    })
  }
}

with test_tabs, Records = LateRecords {}

table Chart | selector: Str {
  arrivals  | ".bars"
  backlog   | ".scrubber"
}

type Activity = nothing_yet | looking_back | paging | replaying
type Interruption = escape | scroll | phone_call

fn open_during(activity: Activity) -> BrowserTab {
  tab = open_blank_tab()
  tab.add_touch_screen()
  tab.visit("/")
  match activity {
    :nothing_yet => {}
    :looking_back => tab.type("Day", "Mon 30 Nov")
    :paging => {
      tab.click("Next page")
      tab.click("Front desk to Billing")
      tab.click(css(".route-list [aria-label='Next page']"))
    }
    :replaying => tab.click("Replay")
  }

  tab
}

fn panels(tab: BrowserTab) -> List<Text> { tab.texts(css(".panel")) }

fn begin_drag(tab: BrowserTab, chart: Str, interruption: Interruption) {
  if interruption == :escape {
    tab.point_at(chart, 100.0, 90.0)
    tab.pointer_down()
  } else {
    tab.finger_down(chart, 100.0, 90.0)
  }
}

fn abandon_drag(tab: BrowserTab, chart: Str, interruption: Interruption) {
  match interruption {
    :escape => {
      tab.press("escape")
      tab.point_at(chart, 200.0, 90.0)
      tab.pointer_up()
    }
    :scroll => {
      tab.finger_move(chart, 100.0, 40.0)
      tab.finger_up()
    }
    :phone_call => tab.cancel_touch()
  }
}

test "a drag that's abandoned leaves the whole page as it was" {
  set_time_limit(300s)
  tab = open_during(each(Activity.all))
  for chart in Chart.all {
    for interruption in Interruption.all {
      before = panels(tab)
      begin_drag(tab, css(chart.selector), interruption)
      wait(200ms)
      expect panels(tab) != before
      abandon_drag(tab, css(chart.selector), interruption)
      expect panels(tab) == before
    }
  }
}

test "a period that's dragged and let go turns back the late tickets, and lets a replay go on" {
  set_time_limit(120s)
  tab = open_during(:paging)
  tab.click("Replay")
  width = tab.bounding_box(css(".bars")).width
  tab.point_at(css(".bars"), 1.0, 90.0)
  tab.pointer_down()
  tab.point_at(css(".bars"), width - 1.0, 90.0)
  tab.pointer_up()
  expect tab.has_text(css(".late-tickets"), "1–10 of 12")
  expect tab.has_text(css(".route-list"), "1–10 of 12")
  expect tab.has_text(css("#ages-title"), "Wed 25 Nov")
  wait(300ms)
  expect tab.has_text(css("#ages-title"), "Thu 26 Nov")
}

test "a second finger neither moves a drag nor ends it" {
  set_time_limit(120s)
  chart = css(each(Chart.all).selector)
  tab = open_during(:nothing_yet)
  tab.finger_down(chart, 100.0, 90.0)
  held = panels(tab)
  tab.finger_down(chart, 300.0, 90.0, finger: 2)
  tab.finger_up(finger: 2)
  expect panels(tab) == held
  tab.finger_move(chart, 200.0, 90.0)
  expect panels(tab) != held
}

test "a drag ends where it is when the window is left" {
  set_time_limit(120s)
  chart = css(each(Chart.all).selector)
  tab = open_during(:nothing_yet)
  tab.point_at(chart, 100.0, 90.0)
  tab.pointer_down()
  held = panels(tab)
  tab.hide()
  tab.show()
  tab.point_at(chart, 200.0, 90.0)
  expect panels(tab) == held
}
