import test_tabs { BrowserTab, css, open_tab, role, wait }
import ../records { InventedRecords, Records }
import ../testing/awkward { AwkwardRecords }
import ../testing/helpers { click_dot, open_late_ticket }
import ../testing/sample { SampleRecords }

with test_tabs, Records = SampleRecords {}

test "a ticket says whose clock ran for how long, and who missed" {
  tab = open_tab("/")
  click_dot(tab, 3)
  expect tab.texts(css(".party b")) == ["Front desk", "Engineering", "Customer"]
  expect tab.texts(css(".party small")) == ["ran 2h 30m", "ran 1h", "took 1h"]
  expect tab.is_visible("Missed by Front desk")
  expect tab.texts(css(".verdict")) == [
    "Time ran out with Front desk on Thu 26 Nov, 12:00 (Thu 12:00 in Dublin). "
      + "Engineering replied after 3h 30m on the clock, and 19h 30m in all.",
  ]
  tab.press("escape")
  expect not tab.is_visible(role(:dialog))
  click_dot(tab, 4)
  expect tab.texts(css(".promise .badge")) == ["Kept", "Kept"]
  tab.click("Close")
  expect not tab.is_visible(role(:dialog))
}

test "the keyboard can read when a clock ran, and still close the ticket" {
  tab = open_tab("/")
  tab.press_in("#3 Question 3", "enter")
  tab.press_in("Close", "tab")
  wait(1s)
  expect tab.texts(role(:tooltip)) == ["Front desk's clock ran for 30m from Thu 26 Nov, 09:00"]

  // Escape puts away a tooltip first.
  tab.press("escape")
  expect not tab.is_visible(role(:tooltip)) and tab.is_visible(role(:dialog))
  tab.press("escape")
  expect not tab.is_visible(role(:dialog))
}

test "a missed promise gives its kind and each team's part, and a kept one has neither" {
  tab = open_tab("/")
  tab.click("#2 Question 2")
  expect tab.texts(css(".kind"))
    == ["Shared. Other teams used some of the time, up to half. Who used the 8h:"]
  expect tab.texts(css("dialog .parts li")) == ["Front desk 1h", "Billing 7h"]
  tab.click("Close")
  click_dot(tab, 4)
  expect tab.count(css("dialog :is(.kind, .parts)")) == 0
}

test "a verdict allows for a change of the clocks and a holiday" with Records = InventedRecords {} {
  set_time_limit(120s)
  tab = open_tab("/")
  tab.click("Whole quarter")
  open_late_ticket(tab, 2169)
  expect tab.texts(css(".history li"))[0]
    == "Arrived at Front desk Sat 24 Oct, 16:59 Sat 17:59 in Dublin"
  expect tab.texts(css(".verdict"))[0]
    == "Time ran out with Front desk on Tue 27 Oct, 16:00 (Tue 16:00 in Dublin). "
      + "Front desk replied after 8h 4m on the clock, and 2d 23h in all."
}

test "each of an opened ticket's misses has its kind and its parts"
    with Records = InventedRecords {} {
  set_time_limit(120s)
  tab = open_tab("/")
  tab.click("Whole quarter")
  for (id, expected) in [
    (3587, "Missed by Logistics Inherited. Front desk 3h 9m Billing 37m Logistics 14m"),
    (2525, "Missed by Billing Inherited. Front desk 1h 1m Billing 1h 59m Logistics 1h"),
  ] {
    expect misses_of(tab, id) == [expected]
  }

  expect misses_of(tab, 3871) == [
    "Missed by Billing Shared. Front desk 28m Billing 1h 16m Logistics 16m",
    "Missed by Billing Shared. Billing 1h Logistics 1h",
  ]
  expect misses_of(tab, 1554)[1] == "Missed by Billing Own. Billing 4h"
}

fn misses_of(tab: BrowserTab, id: Int) -> List<Text> {
  open_late_ticket(tab, id)
  var misses = List<Text>()
  for text in tab.texts(css(".promise :is(.badge.danger, .kind b, .parts li)")) {
    if text.starts_with("Missed") {
      misses.push(text)
    } else {
      misses[misses.size - 1] += " {text}"
    }
  }

  tab.click("Close")
  misses
}

test "a ticket that's closed in time without a reply is neither kept nor missed"
    with Records = AwkwardRecords {} {
  tab = open_tab("/")
  tab.type("Urgent", "3h")
  tab.type("Day", "Wed 25 Nov")
  tab.type("Time in UTC", "10:00")
  tab.press("enter")
  click_dot(tab, 2)
  expect tab.texts(css(".verdict"))
    == ["It was closed without a reply after 3h on the clock, and 3h in all."]
  expect tab.count(css(".promise .badge")) == 0
}
