// The backlog's chart: its two peaks, and the points that it's drawn through.
import ./peaks { Peak }
import ./promises { Case }
import ./queue { Census, is_census }
import ./teams { Team }
import ./timeline { Span, day_length }

pub type Curve {
  pub readonly most_open: Peak?,
  pub readonly most_overdue: Peak?,
  pub readonly points: List<Census>,
}
  // Whoever reads the chart sees neither too few on the worst day, nor more than there ever were.
  claim tops_out_at(@most_open, @points, point => point.open())
  claim tops_out_at(@most_overdue, @points, point => point.overdue())
  claim every i in 1..@points.size { @points[i - 1].minute <= @points[i].minute }

// No point is above the peak, and one has its count in its very minute. With no peak, all are zero.
spec fn tops_out_at(found: Peak?, points: [Census], height: fn(Census) -> Int) -> Bool {
  match found {
    none => every point in points { height(point) == 0 }
    some(peak) => every point in points { height(point) <= peak.count }
      and any point in points { point.minute == peak.minute and height(point) == peak.count }
  }
}

pub fn Curve.new(cases: [Case], period: Span, team: Team? = none) -> Curve {
  require period.from < period.to
  require cases.all(case => period.to <= case.now)
  claim result.most_open == peaks.most_open(cases, period, team: team)
  claim result.most_overdue == peaks.most_overdue(cases, period, team: team)
  claim every point in result.points {
    period.has(point.minute) and is_census(point, cases, point.minute, team)
  }

  most_open = peaks.most_open(cases, period, team: team)
  most_overdue = peaks.most_overdue(cases, period, team: team)
  var minutes = regular_minutes(period)
  if most_open is some(peak) { minutes.push(peak.minute) }
  if most_overdue is some(peak) { minutes.push(peak.minute) }
  minutes.sort()
  points = queue.backlog_over(cases, minutes, team: team)
  prove every point in points {
    point.open() == cases.count(it => it.ticket.is_open_with(team, point.minute))
      and point.overdue() == cases.count(it => it.is_over_time_with(team, point.minute))
  } by {
    queue.census_adds_up(cases, point.minute, team)
  }

  Curve { most_open, most_overdue, points }
}

// The period's first minute, and the last minute of each step.
fn regular_minutes(period: Span) -> List<Int> {
  step = step_for(period)
  [period.from] + List.filled_by(period.length() / step, i => period.from + (i + 1) * step - 1)
}

// The minutes between points. Each choice divides a day, so the last point ends the period.
fn step_for(period: Span) -> Int {
  claim result > 0 and day_length % result == 0

  [5, 15, 30, 60, 120, 180].first_where(step => period.length() <= 400 * step) else 360
}
