import ../invented/quarter
import ../records { invented_cases, invented_tickets }
import ./ledger { Ledger }
import ./promises { Targets }
import ./ticket { story }
import ./timeline { days }

// These begin in the minute before the period, which has the ledger's opening backlog.
fn every_six_hours(period: Span) -> List<Int> {
  List.filled_by(period.length() / 360 + 1, i => period.from - 1 + i * 360)
}

test "the backlog's curve agrees with a full count at each point, and ends where the ledger does" {
  tickets = invented_tickets()
  cases = invented_cases()
  for period in [days(0, 0), days(50, 58), days(88, 90)] {
    series = backlog_over(cases, every_six_hours(period))
    for census in series {
      for standing in Standing.all {
        expected = cases.count(case => standing_at(case, census.minute) == standing)
        expect census.counts[Int(standing)] == expected
      }
    }

    ledger = Ledger(tickets, period)
    expect series[0].counts.sum() == ledger.opening
    expect series[series.size - 1].counts.sum() == ledger.closing
  }
}

test "a team's queue, curve and ledger are those of its lane in the whole queue" {
  tickets = invented_tickets()
  cases = invented_cases()
  period = days(50, 58)
  for team in Team.all {
    series = backlog_over(cases, every_six_hours(period), team: team)
    for census in series {
      lane = queue_at(cases, census.minute).filter(it => it.team == team)
      expect queue_at(cases, census.minute, team: team) == lane
      for standing in Standing.all {
        expect census.counts[Int(standing)] == lane.count(it => it.standing == standing)
      }
    }

    ledger = Ledger(tickets, period, team: team)
    expect series[0].counts.sum() == ledger.opening
    expect series[series.size - 1].counts.sum() == ledger.closing
  }
}

fn band_label(age: Int) -> Text {
  cases = [Case(story(:billing, "2026-10-05 00:00", []), Targets {}, quarter.end)]
  queue_at(cases, age)[0].band().label
}

test band_label {
  0    => "Under 6 hours"
  359  => "Under 6 hours"
  360  => "6 to 24 hours"
  1439 => "6 to 24 hours"
  1440 => "1 to 2 days"
  2879 => "1 to 2 days"
  2880 => "2 to 4 days"
  5759 => "2 to 4 days"
  5760 => "4 days or more"
}

test "a ticket that's never answered is still overdue once the records have ended" {
  case = Case(story(:billing, "2026-12-30 15:00", []), Targets {}, quarter.end)
  expect standing_at(case, quarter.end + each(-1, 0, 5000)) == :overdue
}
