// A period's handoffs, and the figures for each route that they took.
import fields
import ./handoffs { Handoff, Route }
import ./lateness
import ./promises { Case, Promise }
import ./teams { Team }
import ./timeline { Span }

// A handoff with its ticket, as it stood at the end of a period.
pub data Move { id: Int, subject: Text, handoff: Handoff, led_to_miss: Bool }

// The handoff that led to a promise's miss, if that's among the period's late tickets.
fn cause_in(promise: Promise, period: Span) -> Handoff? {
  if lateness.is_listed(promise, period) { promise.handoff_to_miss() } else { none }
}

pub fn moves_in(cases: [Case], period: Span) -> List<Move> {
  var found = List<Move>()
  for case in cases {
    for promise in case.promises {
      for handoff in promise.handoffs {
        if not period.has(handoff.at) { continue }
        found.push(Move {
          id: case.ticket.id,
          subject: case.ticket.request.subject,
          handoff,
          led_to_miss: cause_in(promise, period)?.step == handoff.step,
        })
      }
    }
  }

  found
}

// How many of the period's misses were led to by a handoff that was made before it.
pub fn handed_over_before(cases: [Case], period: Span) -> Int {
  cases.sum(case => {
    case.promises.count(it => cause_in(it, period) is some(handoff) and handoff.at < period.from)
  })
}

pub data Figures {
  route: Route,
  handoffs: Int,
  receiver_away: Int,
  no_time_left: Int,
  median_left: Int,
  misses: Int,
}

pub Figures is fields.Fields

// The figures for each route that has a handoff, with the worst first.
pub fn figures(moves: [Move]) -> List<Figures> {
  var found = List<Figures>()
  for sender in Team.all {
    for receiver in Team.all {
      if figures_for(moves, Route { sender, receiver }) is some(row) { found.push(row) }
    }
  }

  found.sorted_by(it => (-it.misses, -it.handoffs, Int(it.route.sender), Int(it.route.receiver)))
}

fn figures_for(moves: [Move], route: Route) -> Figures? {
  taken = moves.filter(it => it.handoff.route == route)
  if taken.is_empty() { return none }
  Figures {
    route,
    handoffs: taken.size,
    receiver_away: taken.count(it => it.handoff.is_receiver_away),
    no_time_left: taken.count(it => it.handoff.time_left == 0),
    median_left: lower_median(taken.map(it => it.handoff.time_left)),
    misses: taken.count(it => it.led_to_miss),
  }
}

fn lower_median(values: [Int]) -> Int {
  require values.size > 0

  values.sorted()[(values.size - 1) / 2]
}

// One route's handoffs, with the least time left first.
pub fn along(moves: [Move], route: Route) -> List<Move> {
  moves
    .filter(it => it.handoff.route == route)
    .sorted_by(it => (it.handoff.time_left, it.handoff.at, it.id))
}
