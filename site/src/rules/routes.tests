import ../invented/quarter
import ../records { invented_cases }
import ./promises { Targets, urgent_case }
import ./ticket { story }
import ./timeline { days, utc }

expect lower_median([7]) == 7 and lower_median([9, 0, 5]) == 5
expect lower_median([9, 0]) == 0 and lower_median([100, 20, 0, 3]) == 3

test "a handoff has led to a miss only in a period that lists the miss" {
  // This is handed over on Monday, missed on Wednesday and answered on Thursday.
  cases = [
    urgent_case("2026-10-05 09:00", [
      ("2026-10-05 10:00", :transferred(:billing)),
      ("2026-10-05 14:30", :paused),
      ("2026-10-07 14:00", :resumed),
      ("2026-10-08 15:00", :replied),
    ]),
  ]
  expect handoffs_in(cases, days(0, 1)).map(it => it.led_to_miss) == [false]
  expect handoffs_in(cases, days(0, 2)).map(it => it.led_to_miss) == [true]
  expect handoffs_in(cases, days(1, 6)).is_empty()
  expect List.filled_by(5, day => handed_over_before(cases, days(day, day))) == [0, 0, 1, 1, 0]
  expect handed_over_before(cases, days(0, 6)) == 0
}

test "a handoff at midnight belongs to the day that it begins" {
  ticket = story(:front_desk, "2026-10-05 20:00", [("2026-10-06 00:00", :transferred(:billing))])
  cases = [Case(ticket, Targets {}, utc("2026-10-12 00:00"))]
  expect handoffs_in(cases, days(0, 0)).is_empty() and handoffs_in(cases, days(1, 6)).size == 1
  expect handed_over_before(cases, days(1, 6)) == 0
}

fn handed(
  sender: Team,
  receiver: Team,
  id: Int = 1,
  at: Int = 0,
  time_left: Int = 5,
  led_to_miss: Bool = false,
) -> ListedHandoff {
  route = Route { sender, receiver }
  handoff = Handoff { step: 1, at, route, is_receiver_away: false, time_left }
  ListedHandoff { id, subject: "", handoff, led_to_miss }
}

test "routes go by misses, then by handoffs, and then by sender and receiver" {
  found = figures([
    handed(:billing, :front_desk),
    handed(:front_desk, :logistics),
    handed(:front_desk, :billing),
    handed(:engineering, :billing),
    handed(:engineering, :billing),
    handed(:logistics, :billing, led_to_miss: true),
  ])
  expect found.map(it => (it.route.sender, it.route.receiver)) == [
    (:logistics, :billing),
    (:engineering, :billing),
    (:front_desk, :billing),
    (:front_desk, :logistics),
    (:billing, :front_desk),
  ]
}

test "a route's handoffs go by time left, then by when, and then by ticket" {
  listed = [
    handed(:billing, :logistics, id: 1, at: 9),
    handed(:billing, :logistics, id: 10),
    handed(:billing, :logistics, id: 2),
    handed(:logistics, :billing, id: 3),
    handed(:billing, :logistics, id: 40, at: 20, time_left: 0),
  ]
  expect along(listed, listed[0].handoff.route).map(it => it.id) == [40, 2, 10, 1]
}

test "of an invented ticket's handoffs, only the last before time ran out leads to its miss" {
  cases = invented_cases()
  listed = handoffs_in(cases, days(0, quarter.last_day))
  expect listed.filter(it => it.id == 3587).map(it => (it.handoff.time_left, it.led_to_miss))
    == [(51, false), (14, true), (0, false)]

  second_misses = cases
    .filter(case => case.ticket.id is 1554 | 3871)
    .map(case => case.promises.filter(it => it.miss is not none)[1])
  [own, shared] = second_misses else panic("there are two")
  expect not own.handoffs.is_empty() and own.handoff_to_miss() is none
  of_shared = listed.filter(it => it.id == 3871 and shared.handoffs.has(it.handoff))
  expect of_shared.map(it => it.led_to_miss) == [false, false, false, false, false, true]
  expect of_shared[5].handoff.at == utc("2026-12-08 21:32") and of_shared[5].handoff.time_left == 5
}
