// The backlog's chart: its two peaks, and the points that it's drawn through.
import ./peaks { Peak }
import ./promises { Case }
import ./queue { Census, is_census }
import ./teams { Team }
import ./timeline { Span, day_length }

pub type Curve {
  pub readonly most_open: Peak?,
  pub readonly most_overdue: Peak?,
  pub readonly points: List<Census>,
}
  // Whoever reads the chart sees neither too few on the worst day, nor more than there ever were.
  claim tops_out_at(@most_open, @points, point => point.open())
  claim tops_out_at(@most_overdue, @points, point => point.overdue())

// No point is above the peak, and one has its count in its very minute. With no peak, all are zero.
spec fn tops_out_at(found: Peak?, points: [Census], height: fn(Census) -> Int) -> Bool {
  match found {
    none => every point in points { height(point) == 0 }
    some(peak) => every point in points { height(point) <= peak.count }
      and any point in points { point.minute == peak.minute and height(point) == peak.count }
  }
}

pub fn Curve.new(cases: [Case], period: Span, team: Team? = none) -> Curve {
  require cases.all(case => period.to <= case.now)
  claim result.most_open == peaks.most_open(cases, period, team: team)
  claim result.most_overdue == peaks.most_overdue(cases, period, team: team)
  claim every point in result.points {
    period.has(point.minute) and is_census(point, cases, point.minute, team)
  }

  most_open = peaks.most_open(cases, period, team: team)
  most_overdue = peaks.most_overdue(cases, period, team: team)
  points = queue.backlog_over(cases, period, step_for(period), team: team)
  Curve { most_open, most_overdue, points }
}

// The minutes between points. Each choice divides a day, so the last point ends the period.
fn step_for(period: Span) -> Int {
  claim result > 0 and day_length % result == 0

  [5, 15, 30, 60, 120, 180].first_where(step => period.length() <= 400 * step) else 360
}
