// A period's late tickets, each as it stood at the period's end.
import ./clock
import ./promises { Case, Ending, Miss, Promise }
import ./teams { Team }
import ./ticket { Request }
import ./timeline { Span }

// A missed promise, as it stood at the end of a period. `late_by` is in working minutes, and only a
// promise that's still waiting can be paused.
pub data LateTicket {
  id: Int,
  request: Request,
  miss: Miss,
  ending: Ending,
  is_paused: Bool,
  replier: Team?,
  late_by: Int,
}

// The working minutes by which a promise was over its time, as of the period's last minute.
spec fn minutes_over(case: Case, promise: Promise, period: Span) -> Int {
  until = max(promise.span.from, min(promise.span.to, period.to - 1))
  clock.minutes_run(case.ticket, promise.span.from, until) - case.allowed
}

pub spec fn is_late_in(case: Case, promise: Promise, period: Span) -> Bool {
  promise.span.to >= period.from and minutes_over(case, promise, period) > 0
}

pub spec fn late_in(cases: [Case], period: Span) -> [(Case, Promise)] {
  cases.flat_map(case => late_among(case, case.promises, period))
}

pub spec fn late_among(case: Case, made: [Promise], period: Span) -> [(Case, Promise)] {
  made.filter(it => is_late_in(case, it, period)).map(it => (case, it))
}

spec fn reports(late: LateTicket, case: Case, promise: Promise, period: Span) -> Bool {
  ending = if promise.span.to < period.to { promise.ending } else { :still_waiting }
  last_status = case.ticket.step_at(period.to - 1)?.status
  late.id == case.ticket.id
    and late.request == case.ticket.request
    and late.miss == promise.miss
    and case.runs_out_with(late.miss.team, promise.span)
    and late.ending == ending
    and late.is_paused == (ending == :still_waiting and last_status is some(:paused(_)))
    and (if ending == :replied { late.replier == promise.last_team } else { late.replier is none })
    and late.late_by == minutes_over(case, promise, period)
}

spec fn reports_all(rows: [LateTicket], missed: [(Case, Promise)], period: Span) -> Bool {
  rows.size == missed.size
    and every i, late in rows { reports(late, missed[i].0, missed[i].1, period) }
}

// Nobody is listed for a reply that was in time, or for a deadline that passed while they were
// away.
spec fn is_deserved(late: LateTicket) -> Bool {
  last_minute = late.miss.ran_out_at.checked_sub(1) else return false
  late.late_by > 0 and late.miss.team.calendar.duty_at(last_minute) == :working
}

// The late tickets are the missed promises that ended during the period, and those still overdue in
// its last minute.
pub fn is_listed(promise: Promise, period: Span) -> Bool {
  promise.miss is not none and (period.has(promise.span.to) or promise.is_overdue_at(period.to - 1))
}

pub proof fn listed_when_late(case: Case, promise: Promise, period: Span) {
  require case.promises.has(promise)
  claim if is_listed(promise, period) returns answer { answer == is_late_in(case, promise, period) }

  overtime_follows_the_miss(case, promise, period)
}

pub fn late_tickets(cases: [Case], period: Span) -> List<LateTicket> {
  claim reports_all(result, late_in(cases, period), period)
  claim every late in result { is_deserved(late) }

  last_minute = period.to - 1
  var found = List<LateTicket>()
  for done, case in cases {
    for i, promise in case.promises {
      invariant reports_all(
        found,
        late_in(cases[..done], period) + late_among(case, case.promises[..i], period),
        period,
      )
      invariant every late in found { is_deserved(late) }

      proof overtime_follows_the_miss(case, promise, period)
      miss = promise.miss else continue
      if not is_listed(promise, period) { continue }
      ending = if period.has(promise.span.to) { promise.ending } else { :still_waiting }
      overtime = Span { from: miss.ran_out_at, to: min(promise.span.to, last_minute) }
      found.push(LateTicket {
        id: case.ticket.id,
        request: case.ticket.request,
        miss,
        ending,
        is_paused: ending == :still_waiting and case.ticket.is_paused_at(last_minute),
        replier: if ending == :replied { promise.last_team } else { none },
        late_by: clock.time_used(case.ticket, overtime),
      })
    }
  }

  found
}

// A promise is over its time from `late_from` on, by as long as its clock has run since time ran
// out.
proof fn overtime_follows_the_miss(case: Case, promise: Promise, period: Span) {
  require case.promises.has(promise)

  spec until = max(promise.span.from, min(promise.span.to, period.to - 1))
  spec over = minutes_over(case, promise, period)
  claim (over > 0) == (promise.miss is some(miss) and miss.late_from <= until)
  claim if promise.miss is some(miss) and over > 0 {
    over == clock.minutes_run(case.ticket, miss.ran_out_at, until)
      and case.runs_out_with(miss.team, promise.span)
  }

  if promise.miss is some(miss) {
    promises.misses_follow_the_clock(case, miss.team)
    clock.stays_reached(case.ticket, promise.span, case.allowed, miss.ran_out_at, until)
    clock.stays_reached(case.ticket, promise.span, case.allowed + 1, miss.late_from, until)
  }
}
