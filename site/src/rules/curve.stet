// The backlog's chart: its two peaks, and the points that it's drawn through.
import ./peaks { Peak }
import ./promises { Case }
import ./queue { Standing, fits, standing_at }
import ./teams { Team }
import ./timeline { Span, day_length }

// A point of the chart. `counts` has the number of open tickets for each standing, in order.
pub data Census { minute: Int, counts: [Int; 4] = [0; 4] }

fn Census.open(self) -> Int { @counts[0] + @counts[1] + @counts[2] + @counts[3] }

fn Census.overdue(self) -> Int { @counts[Int(Standing.overdue)] }

spec fn is_census(census: Census, cases: [Case], minute: Int, team: Team?) -> Bool {
  census.minute == minute and every standing: Standing {
    census.counts[Int(standing)]
      == cases.count(case => fits(standing, case, minute) and case.ticket.is_held_by(team, minute))
  }
}

pub type Curve {
  pub readonly most_open: Peak?,
  pub readonly most_overdue: Peak?,
  pub readonly points: List<Census>,
}
  // Whoever reads the chart sees neither too few on the worst day, nor more than there ever were.
  claim tops_out_at(@most_open, @points, point => point.open())
  claim tops_out_at(@most_overdue, @points, point => point.overdue())
  claim every i in 1..@points.size { @points[i - 1].minute <= @points[i].minute }

// No point is above the peak, and one has its count in its very minute. With no peak, all are zero.
spec fn tops_out_at(found: Peak?, points: [Census], height: fn(Census) -> Int) -> Bool {
  match found {
    none => every point in points { height(point) == 0 }
    some(peak) => every point in points { height(point) <= peak.count }
      and any point in points { point.minute == peak.minute and height(point) == peak.count }
  }
}

pub fn Curve.new(cases: [Case], period: Span, team: Team? = none) -> Curve {
  require period.from < period.to
  require cases.all(case => period.to <= case.now)
  claim result.most_open == peaks.most_open(cases, period, team: team)
  claim result.most_overdue == peaks.most_overdue(cases, period, team: team)
  claim every point in result.points {
    period.has(point.minute) and is_census(point, cases, point.minute, team)
  }

  most_open = peaks.most_open(cases, period, team: team)
  most_overdue = peaks.most_overdue(cases, period, team: team)
  var minutes = regular_minutes(period)
  if most_open is some(peak) { minutes.push(peak.minute) }
  if most_overdue is some(peak) { minutes.push(peak.minute) }
  minutes.sort()
  points = censuses_at(cases, minutes, team: team)
  prove every point in points {
    point.open() == cases.count(it => it.ticket.is_open_with(team, point.minute))
      and point.overdue() == cases.count(it => it.is_over_time_with(team, point.minute))
  } by {
    census_adds_up(cases, point.minute, team)
  }

  Curve { most_open, most_overdue, points }
}

// The period's first minute, and the last minute of each step.
fn regular_minutes(period: Span) -> List<Int> {
  step = step_for(period)
  [period.from] + List.filled_by(period.length() / step, i => period.from + (i + 1) * step - 1)
}

// The minutes between points. Each choice divides a day, so the last point ends the period.
fn step_for(period: Span) -> Int {
  claim result > 0 and day_length % result == 0

  [5, 15, 30, 60, 120, 180].first_where(step => period.length() <= 400 * step) else 360
}

// A census for each of the minutes, which are in order.
fn censuses_at(cases: [Case], minutes: [Int], team: Team? = none) -> List<Census> {
  proved require every later in 0..minutes.size {
    every earlier in 0..later { minutes[earlier] <= minutes[later] }
  }

  claim result.size == minutes.size
  claim every i, census in result { is_census(census, cases, minutes[i], team) }

  var series = minutes.map(minute => Census { minute })
  for done, case in cases {
    invariant every i, census in series { is_census(census, cases[..done], minutes[i], team) }

    // Looking only at each ticket's lifetime keeps this quick enough to follow a drag.
    arrived_at = case.ticket.arrived_at()
    first = minutes.partition_point(minute => minute < arrived_at)
    for i in first..series.size {
      invariant every j, census in series {
        is_census(census, cases[..done + Int(j < i)], minutes[j], team)
      }

      edit census = series[i]
      if standing_at(case, census.minute) is some(standing) {
        if case.ticket.is_held_by(team, census.minute) { census.counts[Int(standing)] += 1 }
      } else if census.minute >= case.ticket.latest().at {
        break
      }
    }
  }

  series
}

// A census has the very counts that the peaks are the greatest of.
pub proof fn census_adds_up(cases: [Case], minute: Int, team: Team?) {
  claim Standing.all.sum(standing => {
    cases.count(case => fits(standing, case, minute) and case.ticket.is_held_by(team, minute))
  }) == cases.count(case => case.ticket.is_open_with(team, minute))

  claim cases.count(case => fits(:overdue, case, minute) and case.ticket.is_held_by(team, minute))
    == cases.count(case => case.is_over_time_with(team, minute))

  if cases.size > 0 { census_adds_up(cases[..cases.size - 1], minute, team) }
}
