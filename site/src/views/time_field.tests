import random
import test_tabs { BrowserTab, css, open_tab }
import ../records { InventedRecords, Records }
import ../testing/helpers { queue_moment }
import ../testing/sample { SampleRecords }

with test_tabs, Records = SampleRecords {}

test "the time field has the 24-hour clock, whatever the browser's language" {
  tab = open_tab("/")
  expect tab.attribute("Time in UTC", "type") is none
  expect tab.value("Time in UTC") == "23:59"
  tab.type("Time in UTC", "1305")
  tab.press("enter")
  expect queue_moment(tab) == "Wed 2 Dec, 13:05" and tab.value("Time in UTC") == "13:05"
}

test "the arrow keys step the time by a minute" {
  tab = open_tab("/")
  tab.click("An hour earlier")
  (key, time) = each(("up", "23:00"), ("down", "22:58"))
  tab.press_in("Time in UTC", key)
  expect queue_moment(tab) == "Wed 2 Dec, {time}" and tab.value("Time in UTC") == time
}

// These are close together and at the ends of a day, so a step often ends where the queue already
// is, or at an end of the period.
table Typed  | text: Str | minutes: Int? {
  first      | "00:00"   | 0
  second     | "001"     | 1
  late       | "2358"    | 1438
  last       | "23:59"   | 1439
  unreal     | "12:75"   | none
  unfinished | "2"       | none
  blank      | ""        | none
}

table Key | minutes: Int {
  up      | 1
  down    | -1
  enter   | 0
  tab     | 0
}

test "each key acts on the time that the field shows, and leaves it showing the queue's" {
  set_time_limit(480s)
  tab = open_tab("/")
  first_day = each(51, 58)
  tab.type("First day", "{first_day}")
  period = timeline.days(first_day, 58)

  // One long walk is much quicker than many short ones, which would each open the page.
  var rng = random.new(first_day), moment = period.to - 1
  for _ in 0..250 {
    if Typed.all.get(rng.below(Typed.all.size + 2)) is some(entry) {
      tab.type("Time in UTC", entry.text)
      if entry.minutes is some(minutes) { moment = moment / 1440 * 1440 + minutes }
    }

    key = Key.all[rng.below(Key.all.size)]
    tab.press_in("Time in UTC", key.name)
    moment = (moment + key.minutes).clamp(period.from, period.to - 1)
    expect queue_moment(tab) == wording.moment(moment)
    if key.minutes != 0 { expect tab.value("Time in UTC") == wording.time(moment) }
  }
}

test "a step that ends where the queue was still shows in the field" {
  tab = open_tab("/")
  tab.type("Time in UTC", each("2358", "12:75"))
  tab.press("up")
  expect tab.value("Time in UTC") == "23:59"
  tab.focus("Day")
  expect queue_moment(tab) == "Wed 2 Dec, 23:59"
}

test "the time from before a step can be typed again" {
  tab = open_tab("/")
  tab.type("Time in UTC", "21:30")
  tab.press("down")
  tab.type("Time in UTC", "23:59")
  tab.press(each("enter", "tab"))
  expect queue_moment(tab) == "Wed 2 Dec, 23:59"
}

test "a time that doesn't exist changes nothing, and the page says so" {
  tab = open_tab("/")
  tab.type("Time in UTC", "12:75")
  tab.focus("Day")
  expect queue_moment(tab) == "Wed 2 Dec, 23:59" and tab.value("Time in UTC") == "23:59"
  expect tab.has_text(css("body"), "Time in UTC: This isn't valid.")
}

test "leaving the time field for the backlog doesn't take the moment back" {
  tab = open_tab("/")
  tab.press_in("Time in UTC", "down")
  tab.point_at(css(".scrubber"), tab.bounding_box(css(".scrubber")).width * 4.5 / 8.0, 50.0)
  tab.pointer_down()
  tab.pointer_up()
  expect queue_moment(tab).starts_with("Sun 29 Nov, 1") and not tab.is_focused("Time in UTC")
}

// Types a time, presses an arrow, and gives the queue's moment, which the field has to agree with.
fn step_from(tab: BrowserTab, typed: Str, key: Str) -> Text {
  tab.type("Time in UTC", typed)
  tab.press(key)
  moment = queue_moment(tab)
  expect moment.ends_with(", {tab.value("Time in UTC")}")
  moment
}

test "an arrow steps from a time that has just been typed" with Records = InventedRecords {} {
  set_time_limit(120s)
  tab = open_tab("/")
  expect step_from(tab, "21:30", "down") == "Wed 2 Dec, 21:29"
  tab.click("Most open: 239 on Mon 30 Nov, 14:37")
  expect step_from(tab, "2130", "up") == "Mon 30 Nov, 21:31"
  expect step_from(tab, "23:59", "up") == "Tue 1 Dec, 00:00"
}

test "an arrow steps from the moment if what's typed isn't a time, and stays within the period"
    with Records = InventedRecords {} {
  set_time_limit(120s)
  tab = open_tab("/")
  expect step_from(tab, "12:75", "down") == "Wed 2 Dec, 23:58"
  tab.type("Day", "Wed 25 Nov")
  expect step_from(tab, "00:00", "down") == "Wed 25 Nov, 00:00"
}
