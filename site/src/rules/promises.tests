import ./handoffs { Route }
import ./ticket { Event, story }
import ./timeline { day_length, day_of, utc }

// An urgent ticket, which is allowed two hours. Its records end a week after its first day begins.
pub fn urgent_case(arrived: Str, events: [(Str, Event)], team: Team = :front_desk) -> Case {
  records_end = (day_of(utc(arrived)) + 7) * day_length
  Case(story(team, arrived, events, priority: :urgent), Targets {}, records_end)
}

test "a reply in the last minute is on time, and one a minute later is late" {
  on_time = urgent_case("2026-11-02 09:00", [("2026-11-02 11:00", :replied)])
  late = urgent_case("2026-11-02 09:00", [("2026-11-02 11:01", :replied)])
  expect on_time.promises[0].miss is none
  expect late.promises[0].miss?.team == :front_desk
}

test "passing on an overdue ticket doesn't pass on the miss" {
  events = [("2026-11-02 15:30", Event.transferred(:billing)), ("2026-11-02 19:00", :replied)]
  promise = urgent_case("2026-11-02 13:00", events).promises[0]
  expect promise.miss?.team == :front_desk and promise.last_team == :billing
  expect promise.used == 360
}

test "a team that takes a ticket with one minute left takes the miss" {
  events = [("2026-11-02 10:59", Event.transferred(:billing)), ("2026-11-02 16:00", :replied)]
  miss = urgent_case("2026-11-02 09:00", events).promises[0].miss
  expect miss?.team == :billing and miss?.ran_out_at == utc("2026-11-02 15:01")
}

test "time that runs out as a shift ends isn't blamed on the team that takes over" {
  events = [("2026-11-02 18:00", Event.transferred(:engineering)), ("2026-11-03 05:00", :replied)]
  expect urgent_case("2026-11-02 16:00", events).promises[0].miss == Miss {
    team: :front_desk,
    ran_out_at: utc("2026-11-02 18:00"),
    late_from: utc("2026-11-03 04:31"),
    parts: [120, 0, 0, 0],
  }
}

test "a pause keeps the time that's used, but a follow-up or a reopening starts afresh" {
  case = urgent_case("2026-11-02 09:00", [
    ("2026-11-02 10:30", :paused),
    ("2026-11-03 09:00", :resumed),
    ("2026-11-03 09:45", :replied),
    ("2026-11-03 12:00", :followed_up),
    ("2026-11-03 12:10", :closed),
    ("2026-11-06 17:00", :reopened),
  ])
  expect case.promises.map(it => (it.ending, it.used, it.miss is not none)) == [
    (:replied, 135, true),
    (:closed_unanswered, 10, false),
    (:still_waiting, 60, false),
  ]
}

data Outcome {
  ending: Ending = :still_waiting,
  used: Int = 0,
  holder_at_zero: Team? = none,
  parts: List<Size> = [0, 0, 0, 0],
  handoffs: List<Handoff> = [],
  handoff_at_zero: Handoff? = none,
}

// A slow model, which replays the bare events beside a stopwatch, one minute at a time.
fn replay(ticket: Ticket, allowed: Int, now: Int) -> List<Outcome> {
  var outcomes = List<Outcome>(), team = ticket.history[0].team, is_owed = false
  for minute in ticket.arrived_at()..now {
    for i, step in ticket.history {
      if step.at != minute { continue }
      if step.event is :transferred(to) {
        edit last = outcomes[outcomes.size - 1]
        if to != team and last.ending == :still_waiting {
          last.handoffs.push(Handoff {
            step: i,
            at: minute,
            route: Route { sender: team, receiver: to },
            is_receiver_away: to.calendar.duty_at(minute) is :off_hours | :holiday,
            time_left: allowed - last.parts.sum(),
          })
        }

        team = to
        continue
      }

      if step.event is :arrived | :followed_up | :reopened { outcomes.push(Outcome {}) }
      is_owed = step.event is :arrived | :followed_up | :reopened | :resumed
      edit last = outcomes[outcomes.size - 1]
      if step.event == :replied { last.ending = :replied }
      if step.event == :closed and last.ending != :replied { last.ending = :closed_unanswered }
    }

    if is_owed and team.calendar.duty_at(minute) == :working {
      edit last = outcomes[outcomes.size - 1]
      last.used += 1
      if last.used <= allowed { last.parts[Int(team)] += 1 }
      if last.used == allowed {
        last.holder_at_zero = team
        last.handoff_at_zero = last.handoffs.last()
      }
    }
  }

  outcomes
}

// Whole half hours make events land on each other, and on the ends of shifts.
type HalfHours = Int where 0 <= it <= 60

test "any history is measured as a stopwatch would measure it" (
  team: Team,
  hours: Hours,
  events: List<(HalfHours, Event)>,
) {
  var ticket = story(team, "2026-10-23 12:00", [])
  for (gap, event) in events {
    ticket.record(event, ticket.latest().at + gap * 30) catch :impossible { continue }
  }

  now = ticket.latest().at + 1000
  found = Case(ticket, Targets { normal: hours }, now).promises
  expected = replay(ticket, hours * 60, now)
  expect found.map(it => (it.ending, it.used, it.miss?.team)) == expected.map(
    it => (it.ending, it.used, if it.used > hours * 60 { it.holder_at_zero } else { none })
  )
  expect found.filter_map(it => it.miss?.parts)
    == expected.filter(it => it.used > hours * 60).map(it => it.parts)
  expect found.map(it => (it.handoffs, it.handoff_to_miss())) == expected.map(
    it => (it.handoffs, if it.used > hours * 60 { it.handoff_at_zero } else { none })
  )
}
