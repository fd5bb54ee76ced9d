// The figures that the owner gave for the invented quarter, as the page shows them.
import test_tabs { BrowserTab, becomes_true, css, open_tab }
import ./rules/timeline { date }
import ./testing/helpers {
  number, click_topic, open_day, open_days, open_late_ticket, open_on_touch_screen, queue_moment,
  queue_summary, rows,
}
import ./views/backlog { equation, peaks_shown, top_of }
import ./views/scale { legible_labels }

with test_tabs

test "the queue says which of the overdue are waiting on the customer, and has a key to them" {
  set_time_limit(120s)
  tab = open_tab("/")
  expect queue_summary(tab)
    == "The queue on Wed 2 Dec, 23:59: 157 open, 35 overdue, 9 of them waiting on the customer."
  expect tab.count(css(".dot.is-overdue")) == 35 and tab.count(css(".dot.paused")) == 9
  expect tab.texts(css(".ages .legend li:has(.paused)")) == ["Overdue, waiting on customer"]
}

test "an overdue dot changes in the minute that its ticket is paused" {
  set_time_limit(120s)
  tab = open_tab("/")
  dot = ".dot[data-tip^='#3515 ']"
  tab.type("Time in UTC", "21:31")
  tab.press("enter")
  expect queue_summary(tab).ends_with(", 36 overdue, 8 of them waiting on the customer.")
  expect tab.name_of(css("{dot}.is-overdue:not(.paused)")).ends_with("· Overdue")
  tab.type("Time in UTC", "21:32")
  tab.press("enter")
  expect queue_summary(tab).ends_with(", 36 overdue, 9 of them waiting on the customer.")
  expect tab.name_of(css("{dot}.is-overdue.paused")).ends_with("· Overdue, waiting on customer")
}

test "the quarter's peaks are found to the minute, and follow the hours allowed" {
  set_time_limit(120s)
  tab = open_tab("/")
  tab.click("Whole quarter")
  open = "Most open: 239 on Mon 30 Nov, 14:37"
  overdue = "Most overdue: 79 on Tue 1 Dec, 15:28"
  expect peaks_shown(tab) == [open, overdue]
  tab.click(overdue)
  expect queue_summary(tab)
    == "The queue on Tue 1 Dec, 15:28: 181 open, 79 overdue, 5 of them waiting on the customer."
  tab.click(open)
  expect queue_summary(tab).starts_with("The queue on Mon 30 Nov, 14:37: 239 open,")
  tab.type("Normal", "24h")
  expect peaks_shown(tab) == [open, "Most overdue: 33 on Mon 30 Nov, 19:01"]
}

test "a peak can be in the period's first minute" {
  set_time_limit(120s)
  expect peaks_shown(open_day(date(2027, 1, 3)))
    == ["Most open: 138 on Sun 3 Jan, 23:05", "Most overdue: 4 on Sun 3 Jan, 00:00"]
}

test "the peaks follow the topic" {
  set_time_limit(120s)
  tab = open_day(date(2026, 10, 5))
  click_topic(tab, "Account")
  expect peaks_shown(tab) == ["Most open: 16 on Mon 5 Oct, 05:57", "None were overdue"]
}

test "each team's backlog for 28 to 29 November" {
  set_time_limit(120s)
  tab = open_days(date(2026, 11, 28), date(2026, 11, 29))
  expect equation(tab) == "148 + 80 + 7 − 18 = 217"
  tab.type("Team", "Billing")
  expect equation(tab) == "85 + 19 + 0 − 2 = 102"
  expect peaks_shown(tab)
    == ["Most open: 102 on Sun 29 Nov, 23:14", "Most overdue: 2 on Sat 28 Nov, 00:00"]
  expect tab.texts(css(".holder > span")) == ["Billing 102"]
  expect queue_summary(tab).starts_with("The queue on Sun 29 Nov, 23:59: 102 open, 2 overdue")
  expect tab.texts(css(".band b")) == ["5", "8", "6", "60", "23"]
  tab.type("Team", "Front desk")
  expect equation(tab) == "29 + 55 + 4 − 4 = 84"
  tab.type("Team", "Engineering")
  expect equation(tab) == "23 + 4 + 2 − 7 = 22"
  expect peaks_shown(tab)[0] == "Most open: 22 on Sat 28 Nov, 00:00"
  tab.type("Team", "Logistics")
  expect equation(tab) == "11 + 2 + 1 − 5 = 9"
  expect peaks_shown(tab)[1] == "Most overdue: 1 on Sat 28 Nov, 03:18"
}

test "a team's backlog follows the hours allowed and the topic" {
  set_time_limit(120s)
  tab = open_days(date(2026, 11, 28), date(2026, 11, 29))
  tab.type("Team", "Billing")
  tab.type("Normal", "2h")
  expect equation(tab) == "85 + 19 + 0 − 2 = 102"
  expect peaks_shown(tab)[1] == "Most overdue: 13 on Sat 28 Nov, 00:00"
  expect queue_summary(tab).ends_with(": 102 open, 13 overdue, 1 of them waiting on the customer.")
  tab.type("Normal", "8h")
  click_topic(tab, "Payments")
  expect tab.value("Team") == "billing" and equation(tab) == "67 + 17 + 0 − 1 = 83"
}

test "choosing a team's peak shows that many in its queue" {
  set_time_limit(120s)
  tab = open_days(date(2026, 12, 25), date(2026, 12, 27))
  tab.type("Team", "Logistics")
  expect equation(tab) == "51 + 7 + 0 − 2 = 56"
  tab.click("Most open: 57 on Sun 27 Dec, 11:06")
  expect queue_summary(tab).starts_with("The queue on Sun 27 Dec, 11:06: 57 open,")
  expect tab.count(css(".dot")) == 57
  tab.type("Team", "Front desk")
  expect equation(tab) == "21 + 48 + 2 − 4 = 67" and peaks_shown(tab)[1] == "None were overdue"
}

test "an overdue ticket is in its holder's queue, and is still another team's miss" {
  set_time_limit(120s)
  tab = open_days(date(2026, 11, 14), date(2026, 11, 15))
  tab.type("Team", "Engineering")
  expect equation(tab) == "48 + 6 + 2 − 10 = 46"
  expect queue_summary(tab).ends_with(": 46 open, 17 overdue, 4 of them waiting on the customer.")
  expect tab.count(css(".dot.is-overdue[data-tip^='#2891 ']")) == 1
  tab.type("Search", "#2891")
  expect becomes_true(1s, () => rows(tab, :late_tickets).size == 1)
  expect rows(tab, :late_tickets)[0].starts_with("#2891 ")
    and rows(tab, :late_tickets)[0].contains("| Front desk |")
}

test "Front desk has the whole quarter's backlog for Account" {
  set_time_limit(120s)
  tab = open_tab("/")
  click_topic(tab, "Account")
  tab.type("Team", "Front desk")
  tab.click("Whole quarter")
  expect tab.value("Team") == "front_desk" and equation(tab) == "15 + 624 + 51 − 662 = 28"
  expect peaks_shown(tab)
    == ["Most open: 37 on Tue 29 Dec, 05:02", "Most overdue: 4 on Tue 29 Dec, 12:01"]
  tab.type("Team", "All teams")
  expect equation(tab) == "15 + 624 + 51 − 662 = 28"
}

pub fn other_panels(tab: BrowserTab) -> List<Text> {
  tab.texts(css(".panel:not(.backlog):not(.ages)"))
}

test "Billing has no backlog for Account, and the other panels stay as they are" {
  set_time_limit(120s)
  tab = open_tab("/")
  click_topic(tab, "Account")
  before = other_panels(tab)
  tab.type("Team", "Billing")
  expect equation(tab) == "0 + 0 + 0 − 0 = 0"
  expect peaks_shown(tab) == ["None were open", "None were overdue"]
  expect tab.texts(css(".holder > span")) == ["Billing 0"] and tab.count(css(".dot")) == 0
  expect other_panels(tab) == before
}

test "a team's scale fits a peak that's between the curve's regular points" {
  set_time_limit(120s)
  tab = open_tab("/")
  click_topic(tab, "App and firmware")
  tab.type("Team", "Engineering")
  tab.click("Whole quarter")
  expect peaks_shown(tab)[0] == "Most open: 124 on Wed 11 Nov, 09:37"
  expect tab.texts(css(".curve .gridline")) == ["0", "70", "140"]
}

fn period_and_share(tab: BrowserTab) -> List<Text> {
  tab.texts(css(".backlog header p, .headline strong"))
}

test "a scroll that starts on the slider keeps the period, the moment and the late tickets' page" {
  set_time_limit(120s)
  tab = open_on_touch_screen(is_phone: true)
  tab.type("Day", "Mon 30 Nov")
  tab.click("Next page")
  slider = css(".days-slider")

  // The last two are on the thumbs.
  for part in [0.1, 0.9, 0.535, 0.66] {
    tab.tap(css("h1"))
    (x, top) = (part * tab.bounding_box(slider).width, tab.bounding_box(slider).y)
    tab.finger_down(slider, x, 12.0)
    tab.finger_move(slider, x, -100.0)
    tab.finger_up()
    expect tab.bounding_box(slider).y < top
    expect period_and_share(tab) == ["25 Nov to 2 Dec", "28.5%"]
    expect tab.value("First day") == "51" and tab.value("Last day") == "58"
    expect tab.is_visible("The queue on Mon 30 Nov, 23:59") and tab.is_visible("11–20 of 173")
  }
}

test "a tap on the slider chooses a period, and so does a sideways drag" {
  set_time_limit(120s)
  tab = open_on_touch_screen(is_phone: true)
  tab.click("Next page")
  slider = css(".days-slider")
  width = tab.bounding_box(slider).width
  tab.finger_down(slider, 0.1 * width, 12.0)
  tab.finger_up()
  expect period_and_share(tab) == ["13 Oct to 2 Dec", "17.5%"]
  expect tab.has_text(css(".late-tickets"), "1–10 of")
  tab.finger_down(slider, 0.9 * width, 12.0)
  tab.finger_move(slider, width, 12.0)
  expect period_and_share(tab)[0] == "13 Oct to 3 Jan"
  tab.finger_up()
  expect period_and_share(tab)[0] == "13 Oct to 3 Jan"
}

// Types a time, presses an arrow, and gives the queue's moment, which the field has to agree with.
fn step_from(tab: BrowserTab, typed: Str, key: Str) -> Text {
  tab.type("Time in UTC", typed)
  tab.press(key)
  moment = queue_moment(tab)
  expect moment.ends_with(", {tab.value("Time in UTC")}")
  moment
}

test "an arrow steps from a time that has just been typed" {
  set_time_limit(120s)
  tab = open_tab("/")
  expect step_from(tab, "21:30", "down") == "Wed 2 Dec, 21:29"
  tab.click("Most open: 239 on Mon 30 Nov, 14:37")
  expect step_from(tab, "2130", "up") == "Mon 30 Nov, 21:31"
  expect step_from(tab, "23:59", "up") == "Tue 1 Dec, 00:00"
}

test "an arrow steps from the moment if what's typed isn't a time, and stays within the period" {
  set_time_limit(120s)
  tab = open_tab("/")
  expect step_from(tab, "12:75", "down") == "Wed 2 Dec, 23:58"
  tab.type("Day", "Wed 25 Nov")
  expect step_from(tab, "00:00", "down") == "Wed 25 Nov, 00:00"
}

// The layers are stacked, so the last one's edge is all the open tickets.
fn tops(tab: BrowserTab) -> List<Text> { [top_of(tab, :customer), top_of(tab, :overdue)] }

test "the quarter's chart passes through both peaks, for all teams and for one" {
  set_time_limit(120s)
  tab = open_tab("/")
  tab.click("Whole quarter")
  expect tops(tab) == ["239 on Mon 30 Nov, 14:37", "79 on Tue 1 Dec, 15:28"]
  expect tab.texts(css(".curve .gridline")) == ["0", "120", "240"]
  tab.type("Team", "Billing")
  expect tops(tab) == ["147 on Mon 30 Nov, 13:53", "74 on Tue 1 Dec, 15:28"]
  expect tab.texts(css(".curve .gridline")) == ["0", "80", "160"]
}

test "a topic's chart passes through its peaks, and is flat if none were open" {
  set_time_limit(120s)
  tab = open_tab("/")
  tab.click("Whole quarter")
  click_topic(tab, "Account")
  expect tops(tab) == ["37 on Tue 29 Dec, 05:02", "4 on Tue 29 Dec, 12:01"]
  tab.type("Team", "Billing")
  expect tops(tab) == ["0", "0"]
}

test "the chart doesn't pass its peak, even if more were open just before the period" {
  set_time_limit(120s)
  tab = open_days(date(2026, 11, 28), date(2026, 11, 29))
  tab.type("Team", "Engineering")
  expect equation(tab).starts_with("23 + ") and tops(tab)[0] == "22 on Sat 28 Nov, 00:00"
}

test "each strip has a label on a phone, and none touches another or is cut off" {
  set_time_limit(120s)
  tab = open_tab("/")
  tab.click("Whole quarter")
  for id in [2770, 3578, 3587] {
    open_late_ticket(tab, id)
    for width in [320, 360, 390] {
      tab.resize(width, 800)
      expect legible_labels(tab, ".strip").all(labels => not labels.is_empty())
    }

    tab.click("Close")
  }
}

test "a long strip keeps all its dates on a laptop" {
  set_time_limit(120s)
  tab = open_tab("/")
  open_late_ticket(tab, 2770)
  expect legible_labels(tab, ".strip").map(labels => labels.join(", ")) == [
    "Tue 10 Nov, Thu 12 Nov, Sat 14 Nov, Mon 16 Nov, "
      + "Wed 18 Nov, Fri 20 Nov, Sun 22 Nov, Tue 24 Nov",
  ]
}
