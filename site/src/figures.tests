// The figures that the owner gave for the invented quarter, as the page shows them.
import test_tabs { BrowserTab, css, open_tab }
import ./rules/timeline
import ./testing/helpers {
  number, click_topic, open_day, open_days, open_late_ticket, open_on_touch_screen, queue_moment,
  queue_summary, rows,
}
import ./views/scale { legible_labels }

with test_tabs

fn period_and_share(tab: BrowserTab) -> List<Text> {
  tab.texts(css(".backlog header p, .headline strong"))
}

test "a scroll that starts on the slider keeps the period, the moment and the late tickets' page" {
  set_time_limit(120s)
  tab = open_on_touch_screen(is_phone: true)
  tab.type("Day", "Mon 30 Nov")
  tab.click("Next page")
  slider = css(".days-slider")

  // The last two are on the thumbs.
  for part in [0.1, 0.9, 0.535, 0.66] {
    tab.tap(css("h1"))
    (x, top) = (part * tab.bounding_box(slider).width, tab.bounding_box(slider).y)
    tab.finger_down(slider, x, 12.0)
    tab.finger_move(slider, x, -100.0)
    tab.finger_up()
    expect tab.bounding_box(slider).y < top
    expect period_and_share(tab) == ["25 Nov to 2 Dec", "28.5%"]
    expect tab.value("First day") == "51" and tab.value("Last day") == "58"
    expect tab.is_visible("The queue on Mon 30 Nov, 23:59") and tab.is_visible("11–20 of 173")
  }
}

test "a tap on the slider chooses a period, and so does a sideways drag" {
  set_time_limit(120s)
  tab = open_on_touch_screen(is_phone: true)
  tab.click("Next page")
  slider = css(".days-slider")
  width = tab.bounding_box(slider).width
  tab.finger_down(slider, 0.1 * width, 12.0)
  tab.finger_up()
  expect period_and_share(tab) == ["13 Oct to 2 Dec", "17.5%"]
  expect tab.has_text(css(".late-tickets"), "1–10 of")
  tab.finger_down(slider, 0.9 * width, 12.0)
  tab.finger_move(slider, width, 12.0)
  expect period_and_share(tab)[0] == "13 Oct to 3 Jan"
  tab.finger_up()
  expect period_and_share(tab)[0] == "13 Oct to 3 Jan"
}

// Types a time, presses an arrow, and gives the queue's moment, which the field has to agree with.
fn step_from(tab: BrowserTab, typed: Str, key: Str) -> Text {
  tab.type("Time in UTC", typed)
  tab.press(key)
  moment = queue_moment(tab)
  expect moment.ends_with(", {tab.value("Time in UTC")}")
  moment
}

test "an arrow steps from a time that has just been typed" {
  set_time_limit(120s)
  tab = open_tab("/")
  expect step_from(tab, "21:30", "down") == "Wed 2 Dec, 21:29"
  tab.click("Most open: 239 on Mon 30 Nov, 14:37")
  expect step_from(tab, "2130", "up") == "Mon 30 Nov, 21:31"
  expect step_from(tab, "23:59", "up") == "Tue 1 Dec, 00:00"
}

test "an arrow steps from the moment if what's typed isn't a time, and stays within the period" {
  set_time_limit(120s)
  tab = open_tab("/")
  expect step_from(tab, "12:75", "down") == "Wed 2 Dec, 23:58"
  tab.type("Day", "Wed 25 Nov")
  expect step_from(tab, "00:00", "down") == "Wed 25 Nov, 00:00"
}

test "each strip has a label on a phone, and none touches another or is cut off" {
  set_time_limit(120s)
  tab = open_tab("/")
  tab.click("Whole quarter")
  for id in [2770, 3578, 3587] {
    open_late_ticket(tab, id)
    for width in [320, 360, 390] {
      tab.resize(width, 800)
      expect legible_labels(tab, ".strip").all(labels => not labels.is_empty())
    }

    tab.click("Close")
  }
}

test "a long strip keeps all its dates on a laptop" {
  set_time_limit(120s)
  tab = open_tab("/")
  open_late_ticket(tab, 2770)
  expect legible_labels(tab, ".strip").map(labels => labels.join(", ")) == [
    "Tue 10 Nov, Thu 12 Nov, Sat 14 Nov, Mon 16 Nov, "
      + "Wed 18 Nov, Fri 20 Nov, Sun 22 Nov, Tue 24 Nov",
  ]
}
