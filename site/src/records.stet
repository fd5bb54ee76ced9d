// Where the page gets its tickets. Page tests put a few of their own in place of the invented ones.
import ./invented/histories
import ./rules/teams { Team }
import ./rules/ticket { Event, Request, Ticket }

const seed = 1

// A ticket as a help desk would export it. Nothing has checked that its events make sense.
pub data Export {
  id: Int,
  request: Request,
  team: Team,
  arrived_at: Int,
  events: List<(Int, Event)>,
}

pub port Records {
  exports() -> List<Export>
}

pub data InventedRecords {}

pub InventedRecords is Records {
  fn exports(self) -> List<Export> { histories.invent(seed).map(to_export) }
}

pub fn load() -> List<Ticket> { Records.exports().map(to_ticket) }

pub fn to_export(ticket: Ticket) -> Export {
  arrival = ticket.history[0]
  events = ticket.history[1..].map(step => (step.at, step.event))
  Export {
    id: ticket.id,
    request: ticket.request,
    team: arrival.team,
    arrived_at: arrival.at,
    events,
  }
}

fn to_ticket(given: Export) -> Ticket {
  claim result.id == given.id and result.request == given.request
  claim result.history[0].team == given.team and result.history[0].at == given.arrived_at
  claim result.history[1..].map(step => (step.at, step.event)) == given.events

  var ticket = Ticket(given.id, given.request, given.team, given.arrived_at)
  for (at, event) in given.events {
    ticket.record(event, at) catch _ { panic("a ticket has a history that can't have happened") }
  }

  ticket
}
