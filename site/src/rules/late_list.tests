import ./promises { urgent_case }
import ./scores
import ./timeline { days }

test "pausing an overdue ticket and then closing it doesn't hide the miss" {
  cases = [
    urgent_case("2026-10-05 09:00", [
      ("2026-10-05 11:45", :paused),
      ("2026-10-07 09:00", :closed),
    ]),
  ]
  expect late_tickets(cases, days(0, 1)).map(it => (it.ending, it.late_by))
    == [(:still_waiting, 45)]
  expect late_tickets(cases, days(2, 2)).map(it => (it.ending, it.late_by))
    == [(:closed_unanswered, 45)]
  expect late_tickets(cases, days(3, 6)).is_empty()
  expect scores.replies_in(cases, days(0, 6)).is_empty()
}

test "a late reply at midnight belongs to the day that it begins" {
  // Melbourne is at work across midnight UTC.
  cases = [urgent_case("2026-10-05 21:00", [("2026-10-06 00:00", :replied)], team: :logistics)]
  expect late_tickets(cases, days(0, 0)).map(it => (it.ending, it.late_by))
    == [(:still_waiting, 59)]
  expect late_tickets(cases, days(1, 1)).map(it => (it.ending, it.late_by)) == [(:replied, 60)]
}

test "a ticket isn't listed while a reply in the period's last minute would be on time" {
  in_time = urgent_case("2026-10-05 21:59", [("2026-10-06 02:00", :replied)], team: :logistics)
  overdue = urgent_case("2026-10-05 21:58", [("2026-10-06 02:00", :replied)], team: :logistics)
  expect late_tickets([in_time], days(0, 0)).is_empty()
  expect late_tickets([overdue], days(0, 0)).map(it => it.late_by) == [1]
}

test "a miss is paused only if it's the one that's waiting in the period's last minute" {
  cases = [
    urgent_case("2026-10-05 08:00", [
      ("2026-10-05 11:00", :replied),
      ("2026-10-05 12:00", :followed_up),
      ("2026-10-06 00:00", :paused),
      ("2026-10-07 00:00", :resumed),
      ("2026-10-08 23:59", :paused),
    ]),
  ]
  (last_day, is_paused) = each((0, false), (1, true), (2, false), (3, true))
  expect late_tickets(cases, days(0, last_day)).map(it => (it.ending, it.is_paused))
    == [(:replied, false), (:still_waiting, is_paused)]
}
