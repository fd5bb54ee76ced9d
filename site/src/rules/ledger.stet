// How the backlog got from the start of a period to its end.
import ./ticket { Event, Step, Ticket }
import ./timeline { Span, day_of }

pub type Ledger {
  pub readonly opening: Int,
  pub readonly arrivals: Int,
  pub readonly reopenings: Int,
  pub readonly closures: Int,
  pub readonly closing: Int,
}
  claim @opening + @arrivals + @reopenings - @closures == @closing

fn count_events(steps: [Step], event: Event, period: Span) -> Int {
  steps.count(step => step.event == event and period.has(step.at))
}

// No figure is worked out from the others. The two backlogs come from rebuilding the queue, and the
// rest from counting events.
pub fn Ledger.new(tickets: [Ticket], period: Span) -> Ledger {
  claim result.opening == tickets.count(ticket => ticket.is_open_at(period.from - 1))
  claim result.closing == tickets.count(ticket => ticket.is_open_at(period.to - 1))
  claim result.arrivals == tickets.sum(ticket => count_events(ticket.history, :arrived, period))
  claim result.reopenings == tickets.sum(ticket => count_events(ticket.history, :reopened, period))
  claim result.closures == tickets.sum(ticket => count_events(ticket.history, :closed, period))

  // No ticket arrives twice, however often it's transferred or reopened.
  claim result.arrivals == tickets.count(ticket => period.from <= ticket.arrived_at() < period.to)

  var opening = 0, arrivals = 0, reopenings = 0, closures = 0, closing = 0
  for ticket in tickets {
    opening += Int(ticket.is_open_at(period.from - 1))
    arrivals += count_events(ticket.history, :arrived, period)
    reopenings += count_events(ticket.history, :reopened, period)
    closures += count_events(ticket.history, :closed, period)
    closing += Int(ticket.is_open_at(period.to - 1))
    proof history_balances(ticket, ticket.history.size, period)
    proof arrives_once(ticket, period)
  }

  Ledger { opening, arrivals, reopenings, closures, closing }
}

// How many tickets arrived on each day, from day 0.
pub fn daily_arrivals(tickets: [Ticket], day_count: Size) -> List<Int> {
  claim result.size == day_count

  // Each day has the arrivals that its own ledger would.
  claim every day, count in result {
    count == tickets.count(ticket => 1440 * day <= ticket.arrived_at() < 1440 * (day + 1))
  }

  List.filled_by(day_count, day => tickets.count(ticket => day_of(ticket.arrived_at()) == day))
}

// Each step of a history keeps the balance that the steps before it had.
proof fn history_balances(ticket: Ticket, size: Size, period: Span) {
  require size <= ticket.history.size
  claim balances(ticket.history[..size], period)

  if size > 0 { history_balances(ticket, size - 1, period) }
}

spec fn balances(steps: [Step], period: Span) -> Bool {
  added = count_events(steps, :arrived, period) + count_events(steps, :reopened, period)
  removed = count_events(steps, :closed, period)
  backlog(steps, period.from - 1) + added - removed == backlog(steps, period.to - 1)
}

spec fn backlog(steps: [Step], minute: Int) -> Int {
  Int(steps.last_where(step => step.at <= minute) is some(last) and last.status != :closed)
}

proof fn arrives_once(ticket: Ticket, period: Span) {
  claim count_events(ticket.history, :arrived, period) == Int(period.has(ticket.arrived_at()))
}
