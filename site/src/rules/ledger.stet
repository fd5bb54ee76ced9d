// How the backlog got from the start of a period to its end, for one team or for all of them.
import ./teams { Team }
import ./ticket { Event, Step, Ticket }
import ./timeline { Span, day_of }

pub type Ledger {
  pub readonly opening: Int,
  pub readonly arrivals: Int,
  pub readonly reopenings: Int,
  pub readonly transfers_in: Int,
  pub readonly transfers_out: Int,
  pub readonly closures: Int,
  pub readonly closing: Int,
}
  claim @opening + @arrivals + @reopenings + @transfers_in - @transfers_out - @closures == @closing

pub fn Ledger.has_transfers(self) -> Bool {
  // The transfers are never left out of a sum that needs them.
  claim result or @opening + @arrivals + @reopenings - @closures == @closing

  @transfers_in != 0 or @transfers_out != 0
}

fn count_events(steps: [Step], event: Event, period: Span, team: Team?) -> Int {
  steps.count(step => step.event == event and period.has(step.at) and step.is_with(team))
}

// The period's steps that brought the ticket to the team from another.
spec fn transfers_to(steps: [Step], period: Span, team: Team?) -> Int {
  range_list(1, steps.size)
    .count(i => period.has(steps[i].at) and steps[i - 1].team != team and steps[i].team == team)
}

spec fn transfers_from(steps: [Step], period: Span, team: Team?) -> Int {
  range_list(1, steps.size)
    .count(i => period.has(steps[i].at) and steps[i - 1].team == team and steps[i].team != team)
}

// The transfers in, and those out. Unlike handoffs, they needn't have a reply outstanding.
fn count_transfers(steps: [Step], period: Span, team: Team?) -> (Int, Int) {
  claim result.0 == transfers_to(steps, period, team)
    and result.1 == transfers_from(steps, period, team)

  if team is none { return (0, 0) }
  var received = 0, sent = 0
  for i in 1..steps.size {
    (sender, receiver) = (steps[i - 1].team, steps[i].team)
    if sender == receiver or not period.has(steps[i].at) { continue }
    received += Int(receiver == team)
    sent += Int(sender == team)
  }

  (received, sent)
}

// No figure is worked out from the others. The two backlogs come from rebuilding the queue, and the
// rest from counting events.
pub fn Ledger.new(tickets: [Ticket], period: Span, team: Team? = none) -> Ledger {
  claim result.opening == tickets.count(ticket => ticket.is_open_with(team, period.from - 1))
  claim result.closing == tickets.count(ticket => ticket.is_open_with(team, period.to - 1))
  claim result.arrivals == tickets.sum(it => count_events(it.history, :arrived, period, team))
  claim result.reopenings == tickets.sum(it => count_events(it.history, :reopened, period, team))
  claim result.closures == tickets.sum(it => count_events(it.history, :closed, period, team))
  claim result.transfers_in == tickets.sum(it => transfers_to(it.history, period, team))
  claim result.transfers_out == tickets.sum(it => transfers_from(it.history, period, team))

  // No transfer changes the backlog of all teams, so its five figures balance by themselves.
  claim if team is none { result.transfers_in == 0 and result.transfers_out == 0 }

  // No ticket arrives twice, however often it's transferred or reopened.
  claim result.arrivals == tickets.count(
    ticket => period.from <= ticket.arrived_at() < period.to and ticket.history[0].is_with(team)
  )

  var opening = 0, arrivals = 0, reopenings = 0, closures = 0, closing = 0
  var transfers_in = 0, transfers_out = 0
  for ticket in tickets {
    opening += Int(ticket.is_open_with(team, period.from - 1))
    arrivals += count_events(ticket.history, :arrived, period, team)
    reopenings += count_events(ticket.history, :reopened, period, team)
    closures += count_events(ticket.history, :closed, period, team)
    closing += Int(ticket.is_open_with(team, period.to - 1))
    (received, sent) = count_transfers(ticket.history, period, team)
    transfers_in += received
    transfers_out += sent
    proof history_balances(ticket, ticket.history.size, period, team)
    proof arrives_once(ticket, period, team)
  }

  Ledger { opening, arrivals, reopenings, transfers_in, transfers_out, closures, closing }
}

// How many tickets arrived on each day, from day 0.
pub fn daily_arrivals(tickets: [Ticket], day_count: Size) -> List<Int> {
  claim result.size == day_count

  // Each day has the arrivals that its own ledger would.
  claim every day, count in result {
    count == tickets.count(ticket => 1440 * day <= ticket.arrived_at() < 1440 * (day + 1))
  }

  List.filled_by(day_count, day => tickets.count(ticket => day_of(ticket.arrived_at()) == day))
}

// Each step of a history keeps the balance that the steps before it had.
proof fn history_balances(ticket: Ticket, size: Size, period: Span, team: Team?) {
  require size <= ticket.history.size
  claim balances(ticket.history[..size], period, team)

  if size > 0 { history_balances(ticket, size - 1, period, team) }
}

spec fn balances(steps: [Step], period: Span, team: Team?) -> Bool {
  added = count_events(steps, :arrived, period, team)
    + count_events(steps, :reopened, period, team)
    + transfers_to(steps, period, team)
  removed = count_events(steps, :closed, period, team) + transfers_from(steps, period, team)
  backlog(steps, period.from - 1, team) + added - removed == backlog(steps, period.to - 1, team)
}

spec fn backlog(steps: [Step], minute: Int, team: Team?) -> Int {
  last = steps.last_where(step => step.at <= minute) else return 0
  Int(last.status != :closed and last.is_with(team))
}

proof fn arrives_once(ticket: Ticket, period: Span, team: Team?) {
  claim count_events(ticket.history, :arrived, period, team)
    == Int(period.has(ticket.arrived_at()) and ticket.history[0].is_with(team))
}
