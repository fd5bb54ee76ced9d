import test_tabs { BrowserTab, css, open_tab }
import ../records { InventedRecords, Records }
import ../testing/awkward { AwkwardRecords }
import ../testing/helpers { click_topic, queue_summary }
import ../testing/sample { SampleRecords }

with test_tabs, Records = SampleRecords {}

fn tip(tab: BrowserTab, selector: Str) -> Text? { tab.attribute(css(selector), "data-tip") }

test "the queue at the period's end has each open ticket under its team and its age" {
  tab = open_tab("/")
  expect tab.is_visible("The queue on Wed 2 Dec, 23:59")
  expect tab.texts(css(".queue header p"))[0].starts_with("5 open, 1 overdue.")
  expect tab.texts(css(".band b")) == ["2", "1", "0", "0", "2"]
  expect tab.texts(css(".holder b")) == ["2", "1", "1", "1"]
  expect tip(tab, ".team-billing .band-hours .is-overdue")
    == "#5 Question 5 · 11h 59m old · Overdue"
  expect tip(tab, ".team-logistics .band-fresh .is-running")
    == "#7 Question 7 · 59m old · Clock running"
  expect tip(tab, ".team-engineering .band-stale .is-customer")
    == "#3 Question 3 · 6d 14h old · Waiting on customer"
  expect tab.texts(css(".holder small")) == [
    "Wed 23:59 in Dublin, away",
    "Wed 17:59 in Chicago, away",
    "Thu 05:29 in Bengaluru, away",
    "Thu 10:59 in Melbourne, at work",
  ]
}

test "the ages follow the period and the topic" {
  tab = open_tab("/")
  tab.type("Last day", "52")
  expect tab.texts(css(".band b")) == ["0", "1", "1", "0", "0"]
  expect tab.is_visible("Thu 17:59 in Chicago, Thanksgiving")
  click_topic(tab, "Payments")
  expect tab.texts(css(".band b")) == ["0", "0", "1", "0", "0"]
}

test "a ticket moves to the next band in the minute that it's old enough" {
  tab = open_tab("/")
  tab.type("Time in UTC", "17:59")
  tab.press("enter")
  expect tab.count(css(".team-billing .band-fresh .dot")) == 1
  tab.type("Time in UTC", "18:00")
  tab.press("enter")
  expect tab.count(css(".team-billing .band-hours .dot")) == 1
}

test "the keyboard can skip the dots" {
  tab = open_tab("/")
  tab.press_in("Skip the dots", "enter")
  expect tab.is_focused(css("#handoffs-title"))
}

test "a ticket that's paused with time left is only waiting on the customer" {
  tab = open_tab("/")
  tab.type("Day", "Thu 26 Nov")
  tab.type("Time in UTC", "09:45")
  tab.press("enter")
  expect tip(tab, ".band-fresh .is-customer") == "#3 Question 3 · 45m old · Waiting on customer"
  expect tab.count(css(".dot.paused")) == 0
  expect tab.texts(css(".queue header p")) == ["2 open, 0 overdue."]
}

test "the queue says which of the overdue are waiting on the customer, and has a key to them"
    with Records = InventedRecords {} {
  set_time_limit(120s)
  tab = open_tab("/")
  expect queue_summary(tab)
    == "The queue on Wed 2 Dec, 23:59: 157 open, 35 overdue, 9 of them waiting on the customer."
  expect tab.count(css(".dot.is-overdue")) == 35 and tab.count(css(".dot.paused")) == 9
  expect tab.texts(css(".queue .legend li:has(.paused)")) == ["Overdue, waiting on customer"]
}

test "an overdue dot changes in the minute that its ticket is paused"
    with Records = InventedRecords {} {
  set_time_limit(120s)
  tab = open_tab("/")
  dot = ".dot[data-tip^='#3515 ']"
  tab.type("Time in UTC", "21:31")
  tab.press("enter")
  expect queue_summary(tab).ends_with(", 36 overdue, 8 of them waiting on the customer.")
  expect tab.name_of(css("{dot}.is-overdue:not(.paused)")).ends_with("· Overdue")
  tab.type("Time in UTC", "21:32")
  tab.press("enter")
  expect queue_summary(tab).ends_with(", 36 overdue, 9 of them waiting on the customer.")
  expect tab.name_of(css("{dot}.is-overdue.paused")).ends_with("· Overdue, waiting on customer")
}

test "a ticket that's never answered is still overdue in the records' last minute"
    with Records = AwkwardRecords {} {
  tab = open_tab("/")
  tab.click("Whole quarter")
  expect tab.is_visible("The queue on Sun 3 Jan, 23:59")
  tab.click(css(".team-engineering .dot.is-overdue"))
  expect tab.has_text(
    css(".verdict"),
    "The records end with no reply after 9h on the clock, and 2d 19h in all.",
  )
}
