import ../invented/quarter
import ../records { invented_cases }
import ./timeline { days }

test "a curve of any length spans its period, with short gaps and few enough points" {
  for last in 0..=quarter.last_day {
    period = days(0, last)
    minutes = Curve([], period).points.map(point => point.minute)
    expect minutes.first() == period.from and minutes.last() == period.to - 1
    expect minutes.size <= 401
    longest_gap = if last == 0 { 5 } else { 360 }
    for i in 1..minutes.size { expect minutes[i] - minutes[i - 1] <= longest_gap }
  }
}

test "each point of the invented quarter's curve has the queue's counts" {
  cases = invented_cases()
  team: Team? = each(none, some(:billing))
  for point in Curve(cases, days(0, quarter.last_day), team: team).points {
    waiting = queue.queue_at(cases, point.minute, team: team)
    expect point.open() == waiting.size
    expect point.overdue() == waiting.count(it => it.standing == :overdue)
  }
}
