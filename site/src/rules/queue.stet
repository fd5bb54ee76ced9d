// The queue, rebuilt as it stood in a past minute, for one team or for all of them.
import ./clock
import ./promises { Case }
import ./teams { Team }
import ./ticket { Request }
import ./timeline { hour }

pub table Standing | label: Str {
  overdue          | "Overdue"
  running          | "Clock running"
  stopped          | "Team away"
  customer         | "Waiting on customer"
}

// What each standing says about a ticket. An open ticket fits exactly one.
pub spec fn fits(standing: Standing, case: Case, minute: Int) -> Bool {
  step = case.ticket.step_at(minute) else return false
  is_in_time = not case.is_over_time(minute)
  is_at_work = step.team.calendar.duty_at(minute) == :working
  match standing {
    :overdue => not is_in_time
    :running => is_in_time and step.status is :owed(_) and is_at_work
    :stopped => is_in_time and step.status is :owed(_) and not is_at_work
    :customer => is_in_time and step.status is :paused(_) | :answered
  }
}

pub fn standing_at(case: Case, minute: Int) -> Standing? {
  claim (result is not none) == case.ticket.is_open_at(minute)
  claim if result == :running { clock.is_running(case.ticket, minute) }
  claim if result is some(standing) { fits(standing, case, minute) }

  is_overdue = case.is_overdue_at(minute)
  match clock.phase_at(case.ticket, minute) {
    :closed => none
    _ if is_overdue => :overdue
    :running => :running
    :off_hours | :holiday => :stopped
    :with_customer => :customer
  }
}

// `age` is all the minutes since the ticket first arrived, whether or not anyone was at work.
pub data Waiting {
  key id: Int,
  request: Request,
  team: Team,
  standing: Standing,
  is_paused: Bool,
  age: Int,
}

// Its promise was missed, but the team couldn't answer it now.
pub fn Waiting.is_overdue_and_paused(self) -> Bool { @standing == :overdue and @is_paused }

spec fn shows(waiting: Waiting, case: Case, minute: Int) -> Bool {
  ticket = case.ticket
  waiting.id == ticket.id
    and waiting.request == ticket.request
    and waiting.team == ticket.holder_at(minute)
    and waiting.age == minute - ticket.history[0].at
    and fits(waiting.standing, case, minute)
    and waiting.is_paused == (ticket.step_at(minute)?.status is some(:paused(_)))
}

pub fn queue_at(cases: [Case], minute: Int, team: Team? = none) -> List<Waiting> {
  spec open = cases.filter(case => case.ticket.is_open_with(team, minute))
  claim result.size == open.size
  claim every i, waiting in result { shows(waiting, open[i], minute) }
  claim every waiting in result { waiting.age >= 0 }

  // No team is shown another's ticket.
  claim every waiting in result { team is none or waiting.team == team }

  // A pause hides no overdue ticket, and none is excused unless it's the customer's turn.
  claim result.count(it => it.standing == :overdue)
    == cases.count(case => case.is_over_time_with(team, minute))
  claim result.count(it => it.is_overdue_and_paused()) == cases.count(
    case => case.is_over_time_with(team, minute)
      and clock.phase_at(case.ticket, minute) == :with_customer
  )

  var found = List<Waiting>()
  for case in cases {
    standing = standing_at(case, minute) else continue
    ticket = case.ticket
    if not ticket.is_held_by(team, minute) { continue }
    holder = ticket.holder_at(minute) else panic("an open ticket is always held")
    age = minute - ticket.arrived_at()
    is_paused = ticket.is_paused_at(minute)
    found.push(Waiting {
      id: ticket.id,
      request: ticket.request,
      team: holder,
      standing,
      is_paused,
      age,
    })
  }

  found
}

// No open or overdue ticket is lost between the teams, or counted for two of them.
pub proof fn teams_add_up(cases: [Case], minute: Int) {
  require queue_at(cases, minute) returns _
  require every team: Team { queue_at(cases, minute, team: team) returns _ }

  spec whole = queue_at(cases, minute)
  claim Team.all.sum(team => queue_at(cases, minute, team: team).size) == whole.size
  claim Team.all.sum(team => overdue_in(queue_at(cases, minute, team: team))) == overdue_in(whole)

  each_has_one_holder(cases, minute)
  prove overdue_in(whole) == cases.count(case => case.is_over_time(minute))
  prove every team: Team {
    overdue_in(queue_at(cases, minute, team: team))
      == cases.count(case => case.is_over_time_with(team, minute))
  }
}

proof fn each_has_one_holder(cases: [Case], minute: Int) {
  claim Team.all.sum(team => cases.count(case => case.ticket.is_open_with(team, minute)))
    == cases.count(case => case.ticket.is_open_at(minute))
  claim Team.all.sum(team => cases.count(case => case.is_over_time_with(team, minute)))
    == cases.count(case => case.is_over_time(minute))

  if cases.size > 0 { each_has_one_holder(cases[..cases.size - 1], minute) }
}

spec fn overdue_in(queue: [Waiting]) -> Int { queue.count(it => it.standing == :overdue) }

pub table AgeBand | label: Str       | least_hours: Int {
  fresh           | "Under 6 hours"  | 0
  hours           | "6 to 24 hours"  | 6
  day             | "1 to 2 days"    | 24
  days            | "2 to 4 days"    | 48
  stale           | "4 days or more" | 96
}

pub fn Waiting.band(self) -> AgeBand {
  claim result.least_hours * 60 <= @age
  claim every band: AgeBand {
    if band.least_hours > result.least_hours { @age < band.least_hours * 60 }
  }

  AgeBand.all.last_where(band => band.least_hours * hour <= @age) else panic("an age is negative")
}
