// The most tickets that were open, or overdue, in any minute of a period. The backlog's curve is
// sampled, but these take in every minute.
import ./promises { Case }
import ./ticket { Ticket }
import ./timeline { Span }

pub data Peak { count: Int, minute: Int } where count > 0

// No minute has more than the peak, and no earlier one has as many. A peak of zero is none.
spec fn is_peak(found: Peak?, period: Span, count_at: fn(Int) -> Int) -> Bool {
  match found {
    none => every minute in period.from..period.to { count_at(minute) == 0 }
    some(peak) => period.from <= peak.minute < period.to
      and count_at(peak.minute) == peak.count
      and every minute in period.from..period.to { count_at(minute) <= peak.count }
      and every minute in period.from..peak.minute { count_at(minute) < peak.count }
  }
}

pub fn most_open(cases: [Case], period: Span) -> Peak? {
  claim is_peak(result, period, minute => cases.count(case => case.ticket.is_open_at(minute)))

  most_at_once(cases.flat_map(case => open_spans(case.ticket, period)), period)
}

pub fn most_overdue(cases: [Case], period: Span) -> Peak? {
  // The promises were only measured as far as the records go.
  require cases.all(case => period.to <= case.now)
  claim is_peak(result, period, minute => cases.count(case => case.is_over_time(minute)))

  most_at_once(cases.flat_map(case => overdue_spans(case)), period)
}

// The parts of the period in which a ticket was open.
fn open_spans(ticket: Ticket, period: Span) -> List<Span> {
  var spans = List<Span>()
  for i, step in ticket.history {
    from = max(step.at, period.from)
    to = min(ticket.history.get(i + 1)?.at else period.to, period.to)
    if from < to and step.status != :closed { spans.push(Span { from, to }) }
  }

  spans
}

fn overdue_spans(case: Case) -> List<Span> {
  var spans = List<Span>()
  for promise in case.promises {
    if promise.miss is some(miss) {
      spans.push(Span { from: miss.late_from, to: promise.span.to })
    }
  }

  spans
}

// Adding up each minute's starts and ends keeps this quick enough to follow a drag.
fn most_at_once(spans: [Span], period: Span) -> Peak? {
  var changes = List.filled(period.length(), 0)
  for span in spans {
    if period.has(span.from) { changes[span.from - period.from] += 1 }
    if period.has(span.to) { changes[span.to - period.from] -= 1 }
  }

  var count = spans.count(span => span.has(period.from - 1))
  var peak: Peak? = none
  for i, change in changes {
    count += change
    if count > (peak?.count else 0) { peak = Peak { count, minute: period.from + i } }
  }

  peak
}
