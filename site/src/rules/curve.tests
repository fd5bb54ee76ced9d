import ../invented/quarter
import ../records { invented_cases, invented_tickets }
import ./ledger { Ledger }
import ./timeline { days }

test "a curve of any length spans its period, with short gaps and few enough points" {
  for last in 0..=quarter.last_day {
    period = days(0, last)
    minutes = Curve([], period).points.map(point => point.minute)
    expect minutes.first() == period.from and minutes.last() == period.to - 1
    expect minutes.size <= 401
    longest_gap = if last == 0 { 5 } else { 360 }
    for i in 1..minutes.size { expect minutes[i] - minutes[i - 1] <= longest_gap }
  }
}

test "each point of the invented quarter's curve has the queue's counts" {
  cases = invented_cases()
  team: Team? = each(none, some(:billing))
  for point in Curve(cases, days(0, quarter.last_day), team: team).points {
    waiting = queue.queue_at(cases, point.minute, team: team)
    expect point.open() == waiting.size
    expect point.overdue() == waiting.count(it => it.standing == :overdue)
  }
}

// These aren't a curve's minutes. They begin just before the period, at the ledger's opening.
fn every_six_hours(period: Span) -> List<Int> {
  List.filled_by(period.length() / 360 + 1, i => period.from - 1 + i * 360)
}

test "each census agrees with a full count, from the ledger's opening to its closing" {
  tickets = invented_tickets()
  cases = invented_cases()
  for period in [days(0, 0), days(50, 58), days(88, 90)] {
    series = censuses_at(cases, every_six_hours(period))
    for census in series {
      for standing in Standing.all {
        expected = cases.count(case => standing_at(case, census.minute) == standing)
        expect census.counts[Int(standing)] == expected
      }
    }

    ledger = Ledger(tickets, period)
    expect series[0].counts.sum() == ledger.opening
    expect series[series.size - 1].counts.sum() == ledger.closing
  }
}

test "a team's queue, censuses and ledger are those of its lane in the whole queue" {
  tickets = invented_tickets()
  cases = invented_cases()
  period = days(50, 58)
  for team in Team.all {
    series = censuses_at(cases, every_six_hours(period), team: team)
    for census in series {
      lane = queue.queue_at(cases, census.minute).filter(it => it.team == team)
      expect queue.queue_at(cases, census.minute, team: team) == lane
      for standing in Standing.all {
        expect census.counts[Int(standing)] == lane.count(it => it.standing == standing)
      }
    }

    ledger = Ledger(tickets, period, team: team)
    expect series[0].counts.sum() == ledger.opening
    expect series[series.size - 1].counts.sum() == ledger.closing
  }
}
