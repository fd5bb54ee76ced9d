// The page, on histories that the seven sample tickets leave out. All three are allowed two hours.
import test_tabs { css, open_tab }
import ./records { Export, Records, to_export }
import ./rules/ticket { story }
import ./testing/helpers { click_dot, rows }

data AwkwardRecords {}

AwkwardRecords is Records {
  fn exports(self) -> List<Export> {
    never_answered = story(:engineering, "2027-01-01 04:30", [], id: 1, priority: :urgent)
    dropped = story(
      :front_desk,
      "2026-11-25 09:00",
      [("2026-11-25 12:00", :closed)],
      id: 2,
      priority: :urgent,
    )
    missed_twice = story(
      :front_desk,
      "2026-11-25 09:00",
      [
        ("2026-11-25 11:30", :replied),
        ("2026-11-25 14:00", :transferred(:billing)),
        ("2026-11-25 16:00", :followed_up),
        ("2026-11-25 18:10", :replied),
      ],
      id: 3,
      priority: :urgent,
    )
    [never_answered, dropped, missed_twice].map(to_export)
  }
}

with test_tabs, Records = AwkwardRecords {}

test "every miss is listed, but only those that were answered are in the share" {
  tab = open_tab("/")
  tab.click("Whole quarter")
  expect rows(tab, :late_tickets) == [
    "#1 Question 1 | Account | Urgent | Engineering | Own | 0m | Fri 1 Jan, 06:30 | 7h | Still waiting",
    "#2 Question 2 | Account | Urgent | Front desk | Own | 0m | Wed 25 Nov, 11:00 | 1h | Closed unanswered",
    "#3 Question 3 | Account | Urgent | Front desk | Own | 0m | Wed 25 Nov, 11:00 | 30m | Answered by Front desk",
    "#3 Question 3 | Account | Urgent | Billing | Own | 0m | Wed 25 Nov, 18:00 | 10m | Answered by Billing",
  ]
  expect tab.has_text(css(".late-tickets"), "2 answered late, 1 closed unanswered, and 1 still")
  expect tab.texts(css(".team-scores small")) == ["1 of 1", "1 of 1", "0 of 0", "0 of 0"]
  expect not tab.has_text(css(".late-share"), "Another team sent")
  expect tab.texts(css(".unanswered")) == [
    "2 unanswered misses, 100.0% with them",
    "1 unanswered miss, 100.0% with it",
    "0 unanswered misses",
    "1 unanswered miss, 100.0% with it",
    "0 unanswered misses",
  ]
}

test "a ticket that's never answered is still overdue in the records' last minute" {
  tab = open_tab("/")
  tab.click("Whole quarter")
  expect tab.is_visible("The queue on Sun 3 Jan, 23:59")
  tab.click(css(".team-engineering .dot.is-overdue"))
  expect tab.has_text(
    css(".verdict"),
    "The records end with no reply after 9h on the clock, and 2d 19h in all.",
  )
}

test "a ticket that's closed in time without a reply is neither kept nor missed" {
  tab = open_tab("/")
  tab.type("Urgent", "3h")
  tab.type("Day", "Wed 25 Nov")
  tab.type("Time in UTC", "10:00")
  tab.press("enter")
  click_dot(tab, 2)
  expect tab.texts(css(".verdict"))
    == ["It was closed without a reply after 3h on the clock, and 3h in all."]
  expect tab.count(css(".promise .badge")) == 0
}

test "the history gives no time left for moving an answered ticket" {
  tab = open_tab("/")
  tab.click(css(".late-tickets tr:last-child .row-link"))
  expect tab.texts(css(".history .what"))[2] == "Transferred to Billing"
}
