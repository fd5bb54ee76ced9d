import ../invented/histories
import ../invented/quarter
import ./ledger { Ledger }
import ./promises { Targets }
import ./timeline { days }

test "the backlog's curve agrees with a full count at each point, and ends where the ledger does" {
  tickets = histories.invent(1)
  cases = tickets.map(ticket => Case(ticket, Targets {}, quarter.end))
  for period in [days(0, 0), days(50, 58), days(88, 90)] {
    series = backlog_over(cases, period, 360)
    for census in series {
      for standing in Standing.all {
        expected = cases.count(case => standing_at(case, census.minute) == standing)
        expect census.counts[Int(standing)] == expected
      }
    }

    ledger = Ledger(tickets, period)
    expect series[0].counts.sum() == ledger.opening
    expect series[series.size - 1].counts.sum() == ledger.closing
  }
}
