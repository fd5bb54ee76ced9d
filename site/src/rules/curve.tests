import ../invented/histories
import ../invented/quarter
import ./promises { Targets }
import ./timeline { days }

test "a curve of any length spans its period, with no gap over six hours and few enough points" {
  for last in 0..=quarter.last_day {
    period = days(0, last)
    minutes = Curve([], period).points.map(point => point.minute)
    expect minutes.first() == period.from and minutes.last() == period.to - 1
    expect minutes.size <= 401
    for i in 1..minutes.size { expect minutes[i] - minutes[i - 1] <= 360 }
  }
}

test "each point of the invented quarter's curve has the queue's counts" {
  cases = histories.invent(1).map(ticket => Case(ticket, Targets {}, quarter.end))
  team: Team? = each(none, some(:billing))
  for point in Curve(cases, days(0, quarter.last_day), team: team).points {
    waiting = queue.queue_at(cases, point.minute, team: team)
    expect point.open() == waiting.size
    expect point.overdue() == waiting.count(it => it.standing == :overdue)
  }
}
