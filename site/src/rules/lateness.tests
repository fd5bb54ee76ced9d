import ./promises { Targets }
import ./ticket { story }
import ./timeline { days, utc }

test "pausing an overdue ticket and then closing it doesn't hide the miss" {
  ticket = story(
    :front_desk,
    "2026-10-05 09:00",
    [("2026-10-05 11:45", :paused), ("2026-10-07 09:00", :closed)],
    priority: :urgent,
  )
  cases = [Case(ticket, Targets {}, utc("2026-10-12 00:00"))]
  expect late_tickets(cases, days(0, 1)).map(it => (it.ending, it.late_by))
    == [(:still_waiting, 45)]
  expect late_tickets(cases, days(2, 2)).map(it => (it.ending, it.late_by))
    == [(:closed_unanswered, 45)]
  expect late_tickets(cases, days(3, 6)).is_empty()
  expect replies_in(cases, days(0, 6)).is_empty()
}

// An urgent ticket in Melbourne, which is at work across midnight UTC.
fn overnight(arrived: Str, replied: Str) -> List<Case> {
  ticket = story(:logistics, arrived, [(replied, :replied)], priority: :urgent)
  [Case(ticket, Targets {}, utc("2026-10-12 00:00"))]
}

test "a late reply at midnight belongs to the day that it begins" {
  cases = overnight("2026-10-05 21:00", "2026-10-06 00:00")
  expect late_tickets(cases, days(0, 0)).map(it => (it.ending, it.late_by))
    == [(:still_waiting, 59)]
  expect late_tickets(cases, days(1, 1)).map(it => (it.ending, it.late_by)) == [(:replied, 60)]
  expect score(replies_in(cases, days(0, 0))) == Score { replies: 0, late: 0 }
  expect score(replies_in(cases, days(1, 1))) == Score { replies: 1, late: 1 }
}

test "a ticket isn't listed while a reply in the period's last minute would be on time" {
  expect late_tickets(overnight("2026-10-05 21:59", "2026-10-06 02:00"), days(0, 0)).is_empty()
  expect late_tickets(overnight("2026-10-05 21:58", "2026-10-06 02:00"), days(0, 0))
      .map(it => it.late_by)
    == [1]
}

test "a miss is paused only if it's the one that's waiting in the period's last minute" {
  ticket = story(
    :front_desk,
    "2026-10-05 08:00",
    [
      ("2026-10-05 11:00", :replied),
      ("2026-10-05 12:00", :followed_up),
      ("2026-10-06 00:00", :paused),
      ("2026-10-07 00:00", :resumed),
      ("2026-10-08 23:59", :paused),
    ],
    priority: :urgent,
  )
  cases = [Case(ticket, Targets {}, utc("2026-10-12 00:00"))]
  (last_day, is_paused) = each((0, false), (1, true), (2, false), (3, true))
  expect late_tickets(cases, days(0, last_day)).map(it => (it.ending, it.is_paused))
    == [(:replied, false), (:still_waiting, is_paused)]
}
