import ./promises { Targets, urgent_case }
import ./queue { Waiting }
import ./ticket { Event, story }
import ./timeline { days, utc }

expect most_open([], days(0, 0)) is none and most_overdue([], days(0, 0)) is none

test "a peak that lasts one minute is found" {
  cases = [
    urgent_case("2026-10-05 09:00", [("2026-10-05 11:02", :closed)]),
    urgent_case("2026-10-05 11:01", [("2026-10-05 12:00", :replied)]),
  ]
  expect most_open(cases, days(0, 6)) == Peak { count: 2, minute: utc("2026-10-05 11:01") }
  expect most_overdue(cases, days(0, 6)) == Peak { count: 1, minute: utc("2026-10-05 11:01") }
}

test "an arrival in the minute of a closure makes no peak, and a tie goes to the earliest" {
  cases = [
    urgent_case("2026-10-05 10:00", [
      ("2026-10-05 11:00", :closed), ("2026-10-05 16:00", :reopened),
    ]),
    urgent_case("2026-10-05 09:00", [("2026-10-05 10:00", :closed)]),
  ]
  expect most_open(cases, days(0, 0)) == Peak { count: 1, minute: utc("2026-10-05 09:00") }
  expect most_overdue(cases, days(0, 0)) is none
}

test "a period takes in its first and last minutes, and neither of their neighbors" {
  cases = [
    urgent_case("2026-10-05 23:59", [
      ("2026-10-06 00:00", :closed), ("2026-10-07 00:00", :reopened),
    ]),
  ]
  expect most_open(cases, days(0, 0)) == Peak { count: 1, minute: utc("2026-10-05 23:59") }
  expect most_open(cases, days(1, 1)) is none
  expect most_open(cases, days(2, 2)) == Peak { count: 1, minute: utc("2026-10-07 00:00") }
  expect most_overdue(cases, days(3, 3)) == Peak { count: 1, minute: utc("2026-10-08 00:00") }
}

test "an overdue ticket counts for each team just while that team holds it" {
  cases = [
    urgent_case("2026-10-05 09:00", [
      ("2026-10-05 12:00", :transferred(:engineering)),
      ("2026-10-05 12:00", :transferred(:billing)),
      ("2026-10-05 13:00", :replied),
      ("2026-10-05 13:00", :transferred(:logistics)),
    ]),
  ]
  expect Team.all.map(team => most_overdue(cases, days(0, 0), team: team)?.minute)
    == [some(utc("2026-10-05 11:01")), some(utc("2026-10-05 12:00")), none, none]
  expect most_open(cases, days(0, 0), team: :engineering) is none
  expect most_open(cases, days(0, 0), team: :logistics)?.minute == utc("2026-10-05 13:00")
}

// A slow model, which rebuilds the queue for every minute.
fn slow_peak(cases: [Case], period: Span, is_counted: fn(Waiting) -> Bool) -> Peak? {
  counts =
    List.filled_by(period.length(), i => queue.queue_at(cases, period.from + i).count(is_counted))
  most = try counts.max()
  if most == 0 { return none }
  Peak { count: most, minute: period.from + try counts.find(most) }
}

// Whole quarters of an hour make events land on each other, and on the period's ends.
type Quarters = Int where 0 <= it <= 8

test "the peaks are those of the queue, rebuilt for every minute" (
  histories: List<List<(Quarters, Event)>>,
  start: Quarters,
  length: Quarters,
  team: Team,
) {
  from = utc("2026-10-05 13:30") + 30 * start
  period = Span { from, to: from + 30 * length }
  var cases = List<Case>()
  for events in histories {
    var ticket = story(:front_desk, "2026-10-05 14:00", [])
    for (gap, event) in events {
      ticket.record(event, ticket.latest().at + 15 * gap) catch :impossible { continue }
    }

    cases.push(Case(ticket, Targets { normal: 1 }, max(ticket.latest().at, period.to)))
  }

  expect most_open(cases, period) == slow_peak(cases, period, _ => true)
  expect most_overdue(cases, period) == slow_peak(cases, period, it => it.standing == :overdue)
  expect most_open(cases, period, team: team) == slow_peak(cases, period, it => it.team == team)
  expect most_overdue(cases, period, team: team)
    == slow_peak(cases, period, it => it.team == team and it.standing == :overdue)
}
