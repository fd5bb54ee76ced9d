// A handoff is a transfer to another team while a reply is outstanding, even if it's paused.
import ./clock
import ./teams { Team }
import ./ticket { Steps, Ticket }
import ./timeline { Span }

pub data Route { sender: Team, receiver: Team }

// `step` is its position in the ticket's history, which tells apart those made in one minute.
pub data Handoff { step: Int, at: Int, route: Route, is_receiver_away: Bool, time_left: Int }

spec fn is_handoff(ticket: Ticket, step: Int) -> Bool {
  0 < step < ticket.history.size
    and ticket.history[step].event is :transferred(to)
    and to != ticket.history[step - 1].team
    and ticket.history[step - 1].status is :owed(_) | :paused(_)
}

spec fn describes(handoff: Handoff, ticket: Ticket, promised_at: Int, allowed: Int) -> Bool {
  0 < handoff.step < ticket.history.size
    and handoff.at == ticket.history[handoff.step].at
    and handoff.route.sender == ticket.history[handoff.step - 1].team
    and handoff.route.receiver == ticket.history[handoff.step].team
    and handoff.is_receiver_away
      == (handoff.route.receiver.calendar.duty_at(handoff.at) != :working)
    and handoff.time_left == max(0, allowed - clock.minutes_run(ticket, promised_at, handoff.at))
}

// These are all the handoffs among the steps, once each and in order.
pub spec fn are_all(found: [Handoff], ticket: Ticket, steps: Steps, allowed: Int) -> Bool {
  promised_at = ticket.history.get(steps.first)?.at else return false
  are_real = every handoff in found {
    steps.first < handoff.step < steps.end
      and is_handoff(ticket, handoff.step)
      and describes(handoff, ticket, promised_at, allowed)
  }

  are_in_order = every later in 0..found.size {
    every earlier in 0..later { found[earlier].step < found[later].step }
  }

  are_real and are_in_order and every step in steps.first + 1..steps.end {
    if is_handoff(ticket, step) {
      any handoff in found { handoff.step == step }
    }
  }
}

// The handoffs of a promise that's made at the first of these steps, and outstanding in them all.
pub fn among(ticket: Ticket, steps: Steps, allowed: Int) -> List<Handoff> {
  claim if ticket.is_outstanding(steps) { are_all(result, ticket, steps, allowed) }

  promised_at = ticket.history[steps.first].at
  var found = List<Handoff>()
  for step in steps.first + 1..steps.end {
    if ticket.history[step].team != ticket.history[step - 1].team {
      found.push(measure(ticket, step, promised_at, allowed))
    }
  }

  found
}

fn measure(ticket: Ticket, step: Int, promised_at: Int, allowed: Int) -> Handoff {
  claim result.step == step and describes(result, ticket, promised_at, allowed)

  (at, receiver) = (ticket.history[step].at, ticket.history[step].team)
  used = clock.time_used(ticket, Span { from: promised_at, to: at })
  Handoff {
    step,
    at,
    route: Route { sender: ticket.history[step - 1].team, receiver },
    is_receiver_away: receiver.calendar.duty_at(at) != :working,
    time_left: max(0, allowed - used),
  }
}
