// A handoff is a transfer to another team while a reply is outstanding, even if it's paused.
import ./clock
import ./teams { Team }
import ./ticket { Steps, Ticket }
import ./timeline { Span }

pub data Route { sender: Team, receiver: Team }

// `step` is its position in the ticket's history, which tells apart those made in one minute.
pub data Handoff { step: Int, at: Int, route: Route, is_receiver_away: Bool, time_left: Int }

// The handoffs of a promise that's made at the first of these steps, and outstanding in them all.
pub fn among(ticket: Ticket, steps: Steps, allowed: Int) -> List<Handoff> {
  promised_at = ticket.history[steps.first].at
  var found = List<Handoff>()
  for step in steps.first + 1..steps.end {
    if ticket.history[step].team != ticket.history[step - 1].team {
      found.push(measure(ticket, step, promised_at, allowed))
    }
  }

  found
}

fn measure(ticket: Ticket, step: Int, promised_at: Int, allowed: Int) -> Handoff {
  (at, receiver) = (ticket.history[step].at, ticket.history[step].team)
  used = clock.time_used(ticket, Span { from: promised_at, to: at })
  Handoff {
    step,
    at,
    route: Route { sender: ticket.history[step - 1].team, receiver },
    is_receiver_away: receiver.calendar.duty_at(at) != :working,
    time_left: max(0, allowed - used),
  }
}
