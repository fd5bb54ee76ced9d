// A period's handoffs, and the figures for each route that they took.
import fields
import ./handoffs { Handoff, Route }
import ./late_list
import ./promises { Case, Promise }
import ./teams { Team }
import ./timeline { Span }

const all_routes = Team.all.flat_map(sender => Team.all.map(receiver => Route { sender, receiver }))

// A handoff with its ticket, as it stood at the end of a period.
pub data ListedHandoff { id: Int, subject: Text, handoff: Handoff, led_to_miss: Bool }

spec fn leads_to_miss(case: Case, promise: Promise, handoff: Handoff, period: Span) -> Bool {
  promise.is_last_in_time(handoff) and late_list.is_late_in(case, promise, period)
}

// The handoff that led to a promise's miss, if that's among the period's late tickets.
fn cause_in(case: Case, promise: Promise, period: Span) -> Handoff? {
  proved require case.promises.has(promise)
  claim if result is some(cause) { promise.handoffs.has(cause) }
  claim every handoff in promise.handoffs {
    (result?.step == handoff.step) == leads_to_miss(case, promise, handoff, period)
  }

  proof late_list.listed_when_late(case, promise, period)
  proof promises.one_handoff_leads_to_a_miss(case, promise)
  if late_list.is_listed(promise, period) { promise.handoff_to_miss() } else { none }
}

spec fn listed_among(
  case: Case,
  promise: Promise,
  made: [Handoff],
  period: Span,
) -> [ListedHandoff] {
  made.filter(it => period.from <= it.at < period.to).map(handoff => ListedHandoff {
    id: case.ticket.id,
    subject: case.ticket.request.subject,
    handoff,
    led_to_miss: leads_to_miss(case, promise, handoff, period),
  })
}

spec fn listed_of(case: Case, made: [Promise], period: Span) -> [ListedHandoff] {
  made.flat_map(promise => listed_among(case, promise, promise.handoffs, period))
}

spec fn all_listed(cases: [Case], period: Span) -> [ListedHandoff] {
  cases.flat_map(case => listed_of(case, case.promises, period))
}

pub fn handoffs_in(cases: [Case], period: Span) -> List<ListedHandoff> {
  claim result == all_listed(cases, period)

  var found = List<ListedHandoff>()
  for done, case in cases {
    invariant found == all_listed(cases[..done], period)

    spec before = all_listed(cases[..done], period)
    for i, promise in case.promises {
      invariant found == before + listed_of(case, case.promises[..i], period)

      for j, handoff in promise.handoffs {
        invariant found
          == before
            + listed_of(case, case.promises[..i], period)
            + listed_among(case, promise, promise.handoffs[..j], period)

        if not period.has(handoff.at) { continue }
        found.push(ListedHandoff {
          id: case.ticket.id,
          subject: case.ticket.request.subject,
          handoff,
          led_to_miss: cause_in(case, promise, period)?.step == handoff.step,
        })
      }
    }
  }

  found
}

spec fn was_handed_over_before(case: Case, promise: Promise, period: Span) -> Bool {
  any handoff in promise.handoffs {
    handoff.at < period.from and leads_to_miss(case, promise, handoff, period)
  }
}

// How many of the period's misses were led to by a handoff that was made before it.
pub fn handed_over_before(cases: [Case], period: Span) -> Int {
  claim result
    == cases.sum(case => case.promises.count(it => was_handed_over_before(case, it, period)))

  cases.sum(case => {
    case.promises.count(
      it => cause_in(case, it, period) is some(handoff) and handoff.at < period.from
    )
  })
}

pub data Figures {
  route: Route,
  handoffs: Int,
  receiver_away: Int,
  no_time_left: Int,
  median_left: Int,
  misses: Int,
}

pub Figures is fields.Fields

// Fewer than half of the values are below it, and at least half are no higher.
spec fn is_lower_median(median: Int, values: [Int]) -> Bool {
  2 * values.count(it => it < median) < values.size <= 2 * values.count(it => it <= median)
}

spec fn sums_up(row: Figures, listed: [ListedHandoff]) -> Bool {
  taken = listed.filter(it => it.handoff.route == row.route)
  0 < row.handoffs
    and row.handoffs == taken.size
    and row.receiver_away == taken.count(it => it.handoff.is_receiver_away)
    and row.no_time_left == taken.count(it => it.handoff.time_left == 0)
    and is_lower_median(row.median_left, taken.map(it => it.handoff.time_left))
    and row.misses == taken.count(it => it.led_to_miss)
}

spec fn may_precede(a: Figures, b: Figures) -> Bool {
  if a.misses != b.misses { return a.misses > b.misses }
  if a.handoffs != b.handoffs { return a.handoffs > b.handoffs }
  if a.route.sender != b.route.sender { return Int(a.route.sender) < Int(b.route.sender) }
  Int(a.route.receiver) <= Int(b.route.receiver)
}

// The figures for each route that has a handoff, with the worst first.
pub fn figures(listed: [ListedHandoff]) -> List<Figures> {
  claim every row in result { sums_up(row, listed) }
  claim every route: Route {
    result.count(it => it.route == route) == Int(listed.any(it => it.handoff.route == route))
  }

  claim every i in 1..result.size { may_precede(result[i - 1], result[i]) }

  var found = List<Figures>()
  for i, next in all_routes {
    invariant every route: Route {
      found.count(it => it.route == route)
        == Int(all_routes[..i].has(route) and listed.any(it => it.handoff.route == route))
    }

    if figures_for(listed, next) is some(row) { found.push(row) }
  }

  found.sorted_by(it => (-it.misses, -it.handoffs, Int(it.route.sender), Int(it.route.receiver)))
}

fn figures_for(listed: [ListedHandoff], route: Route) -> Figures? {
  claim (result is not none) == listed.any(it => it.handoff.route == route)
  claim if result is some(row) { row.route == route and sums_up(row, listed) }

  taken = listed.filter(it => it.handoff.route == route)
  if taken.is_empty() { return none }
  Figures {
    route,
    handoffs: taken.size,
    receiver_away: taken.count(it => it.handoff.is_receiver_away),
    no_time_left: taken.count(it => it.handoff.time_left == 0),
    median_left: lower_median(taken.map(it => it.handoff.time_left)),
    misses: taken.count(it => it.led_to_miss),
  }
}

fn lower_median(values: [Int]) -> Int {
  require values.size > 0
  claim is_lower_median(result, values)

  values.sorted()[(values.size - 1) / 2]
}

// One route's handoffs, with the least time left first.
pub fn along(listed: [ListedHandoff], route: Route) -> List<ListedHandoff> {
  claim is_permutation(result, listed.filter(it => it.handoff.route == route))
  claim every i in 1..result.size {
    (a, b) = (result[i - 1], result[i])
    (a.handoff.time_left, a.handoff.at, a.id) <= (b.handoff.time_left, b.handoff.at, b.id)
  }

  listed
    .filter(it => it.handoff.route == route)
    .sorted_by(it => (it.handoff.time_left, it.handoff.at, it.id))
}
