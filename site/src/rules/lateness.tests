import ./promises { Targets }
import ./ticket { story }
import ./timeline { days, utc }

test "pausing an overdue ticket and then closing it doesn't hide the miss" {
  ticket = story(
    :front_desk,
    "2026-10-05 09:00",
    [("2026-10-05 11:45", :paused), ("2026-10-07 09:00", :closed)],
    priority: :urgent,
  )
  cases = [Case(ticket, Targets {}, utc("2026-10-12 00:00"))]
  expect late_tickets(cases, days(0, 1)).map(it => (it.ending, it.late_by))
    == [(:still_waiting, 45)]
  expect late_tickets(cases, days(2, 2)).map(it => (it.ending, it.late_by))
    == [(:closed_unanswered, 45)]
  expect late_tickets(cases, days(3, 6)).is_empty()
  expect replies_in(cases, days(0, 6)).is_empty()
}
