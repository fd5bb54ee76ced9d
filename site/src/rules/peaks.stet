// The most tickets that were open, or overdue, in any minute of a period. The backlog's curve skips
// minutes, but these take in every one.
import ./promises { Case }
import ./teams { Team }
import ./ticket { Ticket }
import ./timeline { Span }

pub data Peak { count: Int, minute: Int } where count > 0

// No minute has more than the peak, and no earlier one has as many. A peak of zero is none.
spec fn is_peak(found: Peak?, period: Span, count_at: fn(Int) -> Int) -> Bool {
  match found {
    none => every minute in period.from..period.to { count_at(minute) == 0 }
    some(peak) => period.from <= peak.minute < period.to
      and count_at(peak.minute) == peak.count
      and every minute in period.from..period.to { count_at(minute) <= peak.count }
      and every minute in period.from..peak.minute { count_at(minute) < peak.count }
  }
}

pub fn most_open(cases: [Case], period: Span, team: Team? = none) -> Peak? {
  claim is_peak(result, period, minute => cases.count(it => it.ticket.is_open_with(team, minute)))

  var spans = List<Span>()
  for done, case in cases {
    invariant every minute in period.from..period.to {
      covering(spans, minute) == cases[..done].count(it => it.ticket.is_open_with(team, minute))
    }

    spans.append(open_spans(case.ticket, period, team))
  }

  most_at_once(spans, period)
}

pub fn most_overdue(cases: [Case], period: Span, team: Team? = none) -> Peak? {
  // The promises were only measured as far as the records go.
  require cases.all(case => period.to <= case.now)
  claim is_peak(result, period, minute => cases.count(it => it.is_over_time_with(team, minute)))

  var spans = List<Span>()
  for done, case in cases {
    invariant every minute in period.from..period.to {
      covering(spans, minute) == cases[..done].count(it => it.is_over_time_with(team, minute))
    }

    spans.append(overdue_spans(case, team))
  }

  most_at_once(spans, period)
}

spec fn covering(spans: [Span], minute: Int) -> Int {
  spans.count(span => span.from <= minute < span.to)
}

// The parts of the period in which a ticket was open with the team.
fn open_spans(ticket: Ticket, period: Span, team: Team?) -> List<Span> {
  claim every minute: Int {
    covering(result, minute) == Int(period.has(minute) and ticket.is_open_with(team, minute))
  }

  var spans = List<Span>()
  for i, step in ticket.history {
    invariant every minute: Int {
      is_done = i == ticket.history.size or minute < ticket.history[i].at
      covering(spans, minute)
        == Int(is_done and period.has(minute) and ticket.is_open_with(team, minute))
    }

    from = max(step.at, period.from)
    to = min(ticket.history.get(i + 1)?.at else period.to, period.to)
    if from < to and step.status != :closed and step.is_with(team) { spans.push(Span { from, to }) }
  }

  spans
}

fn overdue_spans(case: Case, team: Team?) -> List<Span> {
  claim every minute: Int {
    if minute < case.now {
      covering(result, minute) == Int(case.is_over_time_with(team, minute))
    }
  } by {
    promises.one_is_overdue(case, minute)
  }

  var spans = List<Span>()
  for i, promise in case.promises {
    invariant every minute: Int {
      overdue = case.promises[..i].count(it => it.is_overdue_at(minute))
      covering(spans, minute) == if case.ticket.is_open_with(team, minute) { overdue } else { 0 }
    }

    if promise.miss is some(miss) {
      late = Span { from: miss.late_from, to: promise.span.to }
      spans.append(open_spans(case.ticket, late, team))
    }
  }

  spans
}

// Adding up each minute's starts and ends keeps this quick enough to follow a drag.
fn most_at_once(spans: [Span], period: Span) -> Peak? {
  claim is_peak(result, period, minute => covering(spans, minute))

  var changes = List.filled(period.length(), 0)
  for done, span in spans {
    invariant every i, change in changes {
      change
        == covering(spans[..done], period.from + i) - covering(spans[..done], period.from + i - 1)
    }

    if period.has(span.from) { changes[span.from - period.from] += 1 }
    if period.has(span.to) { changes[span.to - period.from] -= 1 }
  }

  var count = spans.count(span => span.has(period.from - 1))
  var peak: Peak? = none
  for i, change in changes {
    invariant count == covering(spans, period.from + i - 1)
    invariant is_peak(
      peak,
      Span { from: period.from, to: period.from + i },
      minute => covering(spans, minute),
    )

    count += change
    if count > (peak?.count else 0) { peak = Peak { count, minute: period.from + i } }
  }

  peak
}
