import ./invented/quarter
import ./rules/promises { Case, Targets }

// The very tickets that the page shows.
pub fn invented_tickets() -> List<Ticket> { histories.invent(seed) }

// Those tickets, measured against the hours that the page opens with.
pub fn invented_cases() -> List<Case> {
  invented_tickets().map(ticket => Case(ticket, Targets {}, quarter.end))
}
