// Each time that a customer opens, follows up or reopens a ticket, they're promised a reply within
// so many working hours. This finds those promises, and decides who missed any that weren't kept.
import ./clock
import ./handoffs { Handoff }
import ./teams { Team }
import ./ticket { Priority, Steps, Ticket, ends_promise, starts_promise }
import ./timeline { Span, hour }

part proofs/promises

pub type Hours = Int where 1 <= it <= 24

pub data Targets { urgent: Hours = 2, high: Hours = 4, normal: Hours = 8 }

pub fn Targets.hours(self, priority: Priority) -> Hours {
  match priority {
    :urgent => @urgent
    :high => @high
    :normal => @normal
  }
}

pub fn Targets.set(edit self, priority: Priority, hours: Hours) {
  claim every other: Priority {
    @hours(other) == if other == priority { hours } else { old @hours(other) }
  }

  match priority {
    :urgent => @urgent = hours
    :high => @high = hours
    :normal => @normal = hours
  }
}

// Time ran out at `ran_out_at`, and a reply at `late_from` or after is late. They're a minute
// apart, unless the clock stopped just as time ran out, as it does at the very end of a shift.
// `parts` has the minutes that each team had used when time ran out, in the teams' usual order.
pub data Miss { team: Team, ran_out_at: Int, late_from: Int, parts: List<Size> }
  where parts.size == Team.all.size

pub fn Miss.used_by(self, team: Team) -> Int { @parts[Int(team)] }

pub type Ending = replied | closed_unanswered | still_waiting

// `last_team` held the ticket at the end of the span, so it's the one that sent any reply.
pub data Promise {
  span: Span,
  steps: Steps,
  ending: Ending,
  last_team: Team,
  allowed: Int,
  used: Int,
  miss: Miss?,
  handoffs: List<Handoff>,
}

pub fn Promise.is_overdue_at(self, minute: Int) -> Bool {
  @miss is some(miss) and miss.late_from <= minute < @span.to
}

// A missed promise's last handoff before time ran out.
pub fn Promise.handoff_to_miss(self) -> Handoff? {
  miss = try @miss
  @handoffs.last_where(handoff => handoff.at < miss.ran_out_at)
}

pub spec fn Promise.is_last_in_time(self, handoff: Handoff) -> Bool {
  @miss is some(miss)
    and handoff.at < miss.ran_out_at
    and every other in @handoffs { other.step <= handoff.step or other.at >= miss.ran_out_at }
}

// The last minute that was allowed ran on this team's clock, and the next to run made it late.
spec fn is_fair(miss: Miss, ticket: Ticket, span: Span, allowed: Int) -> Bool {
  clock.is_reached_at(ticket, span, allowed, miss.ran_out_at)
    and clock.is_reached_at(ticket, span, allowed + 1, miss.late_from)
    and ticket.holder_at(miss.ran_out_at - 1) == miss.team
}

// Each team's part is the minutes that its clock ran, from the promise until time ran out.
spec fn is_split(miss: Miss, ticket: Ticket, span: Span) -> Bool {
  every team: Team {
    miss.used_by(team) == clock.minutes_run_by(team, ticket, span.from, miss.ran_out_at)
  }
}

// No time is lost or counted twice, and no team has a miss without having had some of the time.
pub spec fn Miss.accounts_for(self, allowed: Int) -> Bool {
  Team.all.sum(team => @used_by(team)) == allowed and @used_by(@team) >= 1
}

fn find_miss(ticket: Ticket, span: Span, allowed: Int) -> Miss? {
  require allowed > 0
  claim (result is not none) == (clock.minutes_run(ticket, span.from, span.to) > allowed)
  claim if result is some(miss) { is_fair(miss, ticket, span, allowed) }
  claim if result is some(miss) { is_split(miss, ticket, span) and miss.accounts_for(allowed) }

  // Nobody is blamed for a deadline that passed while they were away.
  claim if result is some(miss) { miss.team.calendar.duty_at(miss.ran_out_at - 1) == :working }

  // A reply that's in time by the customer's own watch is never called late.
  claim if span.to - span.from <= allowed { result is none }

  late_from = try clock.reaches(ticket, span, allowed + 1)
  ran_out_at = clock.reaches(ticket, span, allowed) else panic("the clock has gone past this")
  team = ticket.holder_at(ran_out_at - 1) else panic("a clock only runs for a team")
  parts = clock.time_used_by_each(ticket, Span { from: span.from, to: ran_out_at })
  Miss { team, ran_out_at, late_from, parts }
}

fn measure(
  ticket: Ticket,
  span: Span,
  steps: Steps,
  ending: Ending,
  last_team: Team,
  allowed: Int,
) -> Promise {
  Promise {
    span,
    steps,
    ending,
    last_team,
    allowed,
    used: clock.time_used(ticket, span),
    miss: find_miss(ticket, span, allowed),
    handoffs: handoffs.among(ticket, steps, allowed),
  }
}

// Where a promise starts and ends, how it ends, and who holds the ticket then.
spec data Terms { from: Int, to: Int, ending: Ending, last_team: Team }

spec fn Promise.terms(self) -> Terms {
  Terms { from: @span.from, to: @span.to, ending: @ending, last_team: @last_team }
}

// The promises that the first `size` events make. This reads the bare events, and no status.
spec fn promised(ticket: Ticket, size: Int, now: Int) -> [Terms] {
  require 0 <= size <= ticket.history.size

  if size == 0 { return [] }
  step = ticket.history[size - 1]
  earlier = promised(ticket, size - 1, now)
  if starts_promise(step.event) {
    earlier + [terms_from(ticket, step.at, size, now)]
  } else {
    earlier
  }
}

// A promise lasts until the first reply or closure from step `next` on, or else until `now`.
spec fn terms_from(ticket: Ticket, from: Int, next: Int, now: Int) -> Terms {
  require 0 <= next <= ticket.history.size

  step = ticket.history.get(next)
    else return Terms { from, to: now, ending: :still_waiting, last_team: ticket.latest().team }
  if not ends_promise(step.event) { return terms_from(ticket, from, next + 1, now) }
  ending: Ending = if step.event == :closed { :closed_unanswered } else { :replied }
  Terms { from, to: step.at, ending, last_team: step.team }
}

// A ticket's promises, oldest first. One that's still waiting is measured up to `now`.
fn promises_of(ticket: Ticket, allowed: Int, now: Int) -> List<Promise> {
  claim result.map(promise => promise.terms()) == promised(ticket, ticket.history.size, now)
  claim every promise in result { is_measured(promise, ticket, allowed) }
  claim every promise in result { has_its_parts(promise, ticket) }
  claim every promise in result { has_its_handoffs(promise, ticket) }
  claim every i in 1..result.size { result[i - 1].steps.end < result[i].steps.first }

  var found = List<Promise>(), first = 0
  for i in 1..ticket.history.size {
    invariant promised(ticket, i, now)
      == found.map(promise => promise.terms())
        + if ticket.history[i - 1].status.promised_at() is some(since) {
          [terms_from(ticket, since, i, now)]
        } else {
          []
        }

    invariant every promise in found { has_its_handoffs(promise, ticket) and promise.steps.end < i }
    invariant if ticket.history[i - 1].status.promised_at() is not none {
      ticket.is_outstanding(Steps { first, end: i }) and found.all(it => it.steps.end < first)
    }

    step = ticket.history[i]
    if step.event is :followed_up | :reopened { first = i }
    from = ticket.history[i - 1].status.promised_at() else continue
    if step.status.promised_at() is not none { continue }
    ending: Ending = if step.event == :replied { :replied } else { :closed_unanswered }
    steps = Steps { first, end: i }
    found.push(measure(ticket, Span { from, to: step.at }, steps, ending, step.team, allowed))
  }

  latest = ticket.latest()
  if latest.status.promised_at() is some(from) {
    steps = Steps { first, end: ticket.history.size }
    found.push(measure(ticket, Span { from, to: now }, steps, :still_waiting, latest.team, allowed))
  }

  found
}

spec fn is_measured(promise: Promise, ticket: Ticket, allowed: Int) -> Bool {
  promise.allowed == allowed
    and promise.used == clock.minutes_run(ticket, promise.span.from, promise.span.to)
    and match promise.miss {
      some(miss) => promise.used > allowed and is_fair(miss, ticket, promise.span, allowed)
      none => promise.used <= allowed
    }
}

spec fn has_its_parts(promise: Promise, ticket: Ticket) -> Bool {
  miss = promise.miss else return true
  is_split(miss, ticket, promise.span) and miss.accounts_for(promise.allowed)
}

spec fn has_its_handoffs(promise: Promise, ticket: Ticket) -> Bool {
  ticket.is_outstanding(promise.steps)
    and ticket.history[promise.steps.first].at == promise.span.from
    and handoffs.are_all(promise.handoffs, ticket, promise.steps, promise.allowed)
    and if ticket.history.get(promise.steps.end) is some(last) {
      ends_promise(last.event) and last.at == promise.span.to
    } else {
      true
    }
}

// A ticket with its promises, which are measured once so that the charts can be redrawn quickly.
// `allowed` is the working minutes that each promise may use, and the records stop at `now`.
pub type Case {
  pub readonly ticket: Ticket,
  pub readonly allowed: Int,
  pub readonly now: Int,
  pub readonly promises: List<Promise>,
}
  claim @allowed > 0
  claim @promises.map(promise => promise.terms()) == promised(@ticket, @ticket.history.size, @now)
  claim every promise in @promises { is_measured(promise, @ticket, @allowed) }
  claim every promise in @promises { has_its_parts(promise, @ticket) }
  claim every promise in @promises { has_its_handoffs(promise, @ticket) }
  claim every i in 1..@promises.size { @promises[i - 1].steps.end < @promises[i].steps.first }

pub fn Case.new(take ticket: Ticket, targets: Targets, now: Int) -> Case {
  claim result.ticket == old ticket and result.now == now
  claim result.allowed
    == 60 * match result.ticket.request.priority {
      :urgent => targets.urgent
      :high => targets.high
      :normal => targets.normal
    }

  allowed = targets.hours(ticket.request.priority) * hour
  promises = promises_of(ticket, allowed, now)
  Case { ticket, allowed, now, promises }
}

// A reply is outstanding, and the clock has run for more than is allowed since it was promised.
pub spec fn Case.is_over_time(self, minute: Int) -> Bool {
  @ticket.promised_at(minute) is some(since)
    and clock.minutes_run(@ticket, since, minute) > @allowed
}

// An overdue ticket counts for the team that holds it, whoever missed it.
pub spec fn Case.is_over_time_with(self, team: Team?, minute: Int) -> Bool {
  @is_over_time(minute) and (team is none or @ticket.holder_at(minute) == team)
}

pub fn Case.is_overdue_at(self, minute: Int) -> Bool {
  claim result == @is_over_time(minute)

  // The promises were only measured as far as the records go.
  if minute >= @now {
    step = @ticket.step_at(minute) else return false
    since = step.status.promised_at() else return false
    return clock.time_used(@ticket, Span { from: since, to: minute }) > @allowed
  }

  proof overdue_when_over_time(self, minute)
  @promises.any(promise => promise.is_overdue_at(minute))
}

pub spec fn Case.overruns(self, span: Span) -> Bool {
  clock.minutes_run(@ticket, span.from, span.to) > @allowed
}

// The span used more time than is allowed, and this team held the ticket as that ran out.
pub spec fn Case.runs_out_with(self, team: Team, span: Span) -> Bool {
  @overruns(span) and any minute in span.from..span.to {
    clock.is_reached_at(@ticket, span, @allowed, minute + 1) and @ticket.holder_at(minute) == team
  }
}

// A promise's miss names the team that its time ran out with, and no other.
pub proof fn misses_follow_the_clock(case: Case, team: Team) {
  claim every promise in case.promises {
    (promise.miss?.team == team) == case.runs_out_with(team, promise.span)
  } by {
    miss_follows_the_clock(case, promise, team)
  }
}

// An overdue ticket has just one overdue promise, however many it has missed before.
pub proof fn one_is_overdue(case: Case, minute: Int) {
  claim if minute < case.now {
    case.promises.count(it => it.is_overdue_at(minute)) == Int(case.is_over_time(minute))
  } by {
    overdue_when_over_time(case, minute)
    terms_are_apart(case.ticket, case.ticket.history.size, case.now)
  }
}

// At most one handoff led to a miss. It had time left, and went to the team that missed.
pub proof fn one_handoff_leads_to_a_miss(case: Case, promise: Promise) {
  require case.promises.has(promise)
  claim promise.handoffs.count(it => promise.is_last_in_time(it)) <= 1
  claim every handoff in promise.handoffs {
    promise.is_last_in_time(handoff) == (promise.handoff_to_miss()?.step == handoff.step)
  }

  claim every handoff in promise.handoffs {
    if promise.is_last_in_time(handoff) {
      handoff.route.receiver == promise.miss?.team and handoff.time_left > 0
    }
  } by {
    if promise.is_last_in_time(handoff) and promise.miss is some(miss) {
      receiver_takes_the_miss(case.ticket, promise, handoff, miss)
    }
  }
}
