// A ticket's clock. `phase_at` says what it does in one minute, and the rest works in whole
// stretches, with claims that it agrees with a count that's made minute by minute.
import ./teams { Team }
import ./ticket { Ticket }
import ./timeline { Span }

pub type Phase = running | off_hours | holiday | with_customer | closed

pub fn phase_at(ticket: Ticket, minute: Int) -> Phase {
  claim (result == :running) == is_running(ticket, minute)
  claim (result == :closed) == not ticket.is_open_at(minute)
  claim if ticket.step_at(minute) is some(step) {
    (result == :with_customer) == (step.status is :paused(_) | :answered)
      and (result == :holiday)
        == (step.status is :owed(_) and step.team.calendar.duty_at(minute) == :holiday)
  }

  step = ticket.step_at(minute) else return :closed
  match step.status {
    :closed => :closed
    :paused(_) | :answered => :with_customer
    :owed(_) => match step.team.calendar.duty_at(minute) {
      :working => :running
      :off_hours => :off_hours
      :holiday => :holiday
    }
  }
}

// The clock runs just when a reply is owed and the team that holds the ticket is at work.
pub spec fn is_running(ticket: Ticket, minute: Int) -> Bool {
  ticket.step_at(minute) is some(step)
    and step.status is :owed(_)
    and step.team.calendar.duty_at(minute) == :working
}

pub spec fn minutes_run(ticket: Ticket, from: Int, to: Int) -> Int {
  range_list(from, to).count(minute => is_running(ticket, minute))
}

pub proof fn minutes_add_up(ticket: Ticket, from: Int, middle: Int, to: Int) {
  claim if from <= middle <= to {
    minutes_run(ticket, from, middle) + minutes_run(ticket, middle, to)
      == minutes_run(ticket, from, to)
  }
}

pub spec fn minutes_run_by(team: Team, ticket: Ticket, from: Int, to: Int) -> Int {
  range_list(from, to)
    .count(minute => is_running(ticket, minute) and ticket.holder_at(minute) == team)
}

// Each minute that a clock runs is one team's, and only one's.
proof fn teams_share_the_minutes(ticket: Ticket, from: Int, to: Int) {
  require from <= to
  decreases to - from
  claim Team.all.sum(team => minutes_run_by(team, ticket, from, to))
    == minutes_run(ticket, from, to)

  if from < to { teams_share_the_minutes(ticket, from, to - 1) }
}

// A time in which the ticket stayed with one team, and its clock stayed in one phase.
pub data Stretch { span: Span, team: Team, phase: Phase }

spec fn describes(stretch: Stretch, ticket: Ticket) -> Bool {
  every minute in stretch.span.from..stretch.span.to {
    phase_at(ticket, minute) == stretch.phase and ticket.holder_at(minute) == stretch.team
  }
}

fn stretch_from(ticket: Ticket, from: Int, limit: Int) -> Stretch {
  require from < limit
  claim from == result.span.from < result.span.to <= limit
  claim describes(result, ticket)
  claim minutes_run(ticket, from, result.span.to) == result.minutes_run()

  team = ticket.holder_at(from) else panic("a ticket has no clock before it arrives")
  to = min(ticket.next_change(from, limit), team.calendar.next_change(from))
  Stretch { span: Span { from, to }, team, phase: phase_at(ticket, from) }
}

pub fn Stretch.minutes_run(self) -> Int {
  if @phase == :running { @span.length() } else { 0 }
}

pub fn stretches(ticket: Ticket, span: Span) -> List<Stretch> {
  claim every stretch in result { describes(stretch, ticket) }

  // They cover the span, with no gap or overlap.
  claim every i, stretch in result {
    stretch.span.from == if i == 0 { span.from } else { result[i - 1].span.to }
  }

  claim (result.last()?.span.to else span.from) == span.to

  var found = List<Stretch>(), at = span.from
  while at < span.to {
    stretch = stretch_from(ticket, at, span.to)
    at = stretch.span.to
    found.push(stretch)
  }

  found
}

pub fn time_used(ticket: Ticket, span: Span) -> Int {
  claim result == minutes_run(ticket, span.from, span.to)

  var used = 0, at = span.from
  while at < span.to {
    invariant span.from <= at <= span.to and used == minutes_run(ticket, span.from, at)

    stretch = stretch_from(ticket, at, span.to)
    used += stretch.minutes_run()
    at = stretch.span.to
  }

  used
}

// The part of `time_used` that ran while each team held the ticket, in the teams' usual order.
pub fn time_used_by_each(ticket: Ticket, span: Span) -> List<Size> {
  claim result.size == Team.all.size
  claim every team: Team {
    result[Int(team)] == minutes_run_by(team, ticket, span.from, span.to)
  }

  claim Team.all.sum(team => result[Int(team)]) == minutes_run(ticket, span.from, span.to)
  claim if span.from < span.to and is_running(ticket, span.to - 1) {
    ticket.holder_at(span.to - 1) is some(team) and result[Int(team)] >= 1
  }

  proof teams_share_the_minutes(ticket, span.from, span.to)
  Team.all.map(team => time_used_by(team, ticket, span))
}

fn time_used_by(team: Team, ticket: Ticket, span: Span) -> Size {
  claim result == minutes_run_by(team, ticket, span.from, span.to)

  var used = 0, at = span.from
  while at < span.to {
    invariant span.from <= at <= span.to and used == minutes_run_by(team, ticket, span.from, at)

    stretch = stretch_from(ticket, at, span.to)
    if stretch.team == team { used += stretch.minutes_run() }
    at = stretch.span.to
  }

  used
}

// The minute that ends at `moment` is the one that brings the span's count up to `minutes`.
pub spec fn is_reached_at(ticket: Ticket, span: Span, minutes: Int, moment: Int) -> Bool {
  span.from < moment <= span.to
    and is_running(ticket, moment - 1)
    and minutes_run(ticket, span.from, moment) == minutes
}

// The count is short of `minutes` until that moment, and never again.
pub proof fn stays_reached(ticket: Ticket, span: Span, minutes: Int, moment: Int, other: Int) {
  require is_reached_at(ticket, span, minutes, moment) and span.from <= other <= span.to
  claim (minutes_run(ticket, span.from, other) >= minutes) == (other >= moment)

  if other < moment { minutes_add_up(ticket, span.from, other, moment - 1) }
}

// The moment at which a clock that starts with the span has run for `minutes`, if it gets that far.
pub fn reaches(ticket: Ticket, span: Span, minutes: Int) -> Int? {
  require minutes > 0
  claim (result is none) == (minutes_run(ticket, span.from, span.to) < minutes)
  claim if result is some(moment) { is_reached_at(ticket, span, minutes, moment) }

  var left = minutes, at = span.from
  while at < span.to {
    invariant span.from <= at <= span.to
      and 0 < left == minutes - minutes_run(ticket, span.from, at)

    stretch = stretch_from(ticket, at, span.to)
    if stretch.minutes_run() >= left { return at + left }
    left -= stretch.minutes_run()
    at = stretch.span.to
  }

  none
}
