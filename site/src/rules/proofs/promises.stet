// Why a case's list of promises agrees with its ticket's history in every minute.
part of promises

proof fn overdue_when_over_time(case: Case, minute: Int) {
  require minute < case.now
  claim case.promises.any(promise => promise.is_overdue_at(minute)) == case.is_over_time(minute)

  promises_cover(case, minute)
  prove every promise in case.promises {
    promise.is_overdue_at(minute)
      == (promise.span.has(minute)
        and clock.minutes_run(case.ticket, promise.span.from, minute) > case.allowed)
  } by {
    turns_overdue(promise, case.ticket, case.allowed, minute)
  }
}

proof fn turns_overdue(promise: Promise, ticket: Ticket, allowed: Int, minute: Int) {
  require is_measured(promise, ticket, allowed)
  claim promise.is_overdue_at(minute)
    == (promise.span.has(minute) and clock.minutes_run(ticket, promise.span.from, minute) > allowed)
}

// A minute is within a promise just when that promise's reply is outstanding.
proof fn promises_cover(case: Case, minute: Int) {
  require minute < case.now
  claim every promise in case.promises {
    if promise.span.has(minute) { case.ticket.promised_at(minute) == promise.span.from }
  }

  claim if case.ticket.promised_at(minute) is not none {
    any promise in case.promises { promise.span.has(minute) }
  }

  terms_cover(case.ticket, case.ticket.history.size, case.now, minute)
}

// The same, for the promises that the first `size` events make.
proof fn terms_cover(ticket: Ticket, size: Int, now: Int, minute: Int) {
  require 1 <= size <= ticket.history.size and minute < now

  spec all = promised(ticket, size, now)
  claim every terms in all {
    if terms.from <= minute < terms.to { ticket.promised_at(minute) == terms.from }
  }

  claim if ticket.history[size - 1].status.promised_at() is some(since) {
    all.last() == terms_from(ticket, since, size, now)
  }

  claim if ticket.promised_at(minute) is not none
      and (size == ticket.history.size or minute < ticket.history[size].at) {
    any terms in all { terms.from <= minute < terms.to }
  }

  if size > 1 { terms_cover(ticket, size - 1, now, minute) }
  if ticket.history[size - 1].status.promised_at() is some(since) {
    stays_promised(ticket, since, size, now, minute)
  }
}

// A promise that's outstanding before step `next` stays so until its end.
proof fn stays_promised(ticket: Ticket, since: Int, next: Int, now: Int, minute: Int) {
  require 1 <= next <= ticket.history.size and minute < now
  require ticket.history[next - 1].status.promised_at() == since

  spec terms = terms_from(ticket, since, next, now)
  claim terms.from == since
  claim if ticket.history[next - 1].at <= minute < terms.to { ticket.promised_at(minute) == since }
  claim if next == ticket.history.size or minute < ticket.history[next].at { minute < terms.to }

  if next < ticket.history.size and not ends_promise(ticket.history[next].event) {
    stays_promised(ticket, since, next + 1, now, minute)
  }
}

// Each promise ends before the next is made.
proof fn terms_are_apart(ticket: Ticket, size: Int, now: Int) {
  require 1 <= size <= ticket.history.size

  spec all = promised(ticket, size, now)
  spec step = ticket.history[size - 1]
  claim every later in 0..all.size {
    every earlier in 0..later { all[earlier].to <= all[later].from }
  }

  claim every i, terms in all {
    if i == all.size - 1 and step.status.promised_at() is some(since) {
      terms == terms_from(ticket, since, size, now)
    } else {
      terms.to <= step.at
    }
  }

  if size > 1 { terms_are_apart(ticket, size - 1, now) }
}

// Time runs out only once, so no team but the miss's own can have held the ticket then.
proof fn miss_follows_the_clock(case: Case, promise: Promise, team: Team) {
  require is_measured(promise, case.ticket, case.allowed)
  claim (promise.miss?.team == team) == case.runs_out_with(team, promise.span)

  if promise.miss is some(miss) {
    prove every minute in promise.span.from..promise.span.to {
      clock.is_reached_at(case.ticket, promise.span, case.allowed, minute + 1)
        == (minute == miss.ran_out_at - 1)
    } by {
      reached_once(case.ticket, promise.span, case.allowed, miss.ran_out_at, minute + 1)
    }
  }
}

proof fn reached_once(ticket: Ticket, span: Span, minutes: Int, moment: Int, other: Int) {
  require clock.is_reached_at(ticket, span, minutes, moment)
  claim if clock.is_reached_at(ticket, span, minutes, other) { other == moment }

  if clock.is_reached_at(ticket, span, minutes, other) {
    // The count is short until `moment`, so `other` can't be earlier.
    clock.stays_reached(ticket, span, minutes, moment, other)

    // With the two swapped, this shows that neither can come before the other.
    clock.stays_reached(ticket, span, minutes, other, moment)
  }
}

// With no later handoff in time, the receiver still has the ticket in the last allowed minute.
proof fn receiver_takes_the_miss(ticket: Ticket, promise: Promise, handoff: Handoff, miss: Miss) {
  require promise.miss == miss and is_fair(miss, ticket, promise.span, promise.allowed)
  require has_its_handoffs(promise, ticket)
  require promise.handoffs.has(handoff) and promise.is_last_in_time(handoff)
  claim handoff.route.receiver == miss.team
  claim handoff.time_left > 0

  stays_with_its_team(ticket, handoff.step, promise.steps.end, miss.ran_out_at - 1)
  clock.stays_reached(ticket, promise.span, promise.allowed, miss.ran_out_at, handoff.at)
}

proof fn stays_with_its_team(ticket: Ticket, step: Int, end: Int, minute: Int) {
  spec history = ticket.history

  require 0 <= step < end <= history.size and history[step].at <= minute
  require end == history.size or minute < history[end].at
  require every i in step + 1..end {
    history[i].team == history[i - 1].team or minute < history[i].at
  }

  decreases end - step

  claim ticket.holder_at(minute) == history[step].team

  if step + 1 < end and history[step + 1].at <= minute {
    stays_with_its_team(ticket, step + 1, end, minute)
  }
}
