import ./ticket { story }
import ./timeline { days }

fn figures(ledger: Ledger) -> List<Int> {
  [ledger.opening, ledger.arrivals, ledger.reopenings, ledger.closures, ledger.closing]
}

test "an event at midnight belongs to the day that it begins" {
  tickets = [story(:billing, "2026-10-06 00:00", [("2026-10-07 00:00", :closed)])]
  expect figures(Ledger(tickets, days(0, 0))) == [0, 0, 0, 0, 0]
  expect figures(Ledger(tickets, days(1, 1))) == [0, 1, 0, 0, 1]
  expect figures(Ledger(tickets, days(2, 2))) == [1, 0, 0, 1, 0]
}

test "a ticket that's closed and reopened twice, once within a minute, counts each time" {
  ticket = story(:billing, "2026-10-01 09:00", [
    ("2026-10-05 10:00", :closed),
    ("2026-10-05 10:00", :reopened),
    ("2026-10-06 10:00", :closed),
    ("2026-10-07 10:00", :reopened),
  ])
  expect figures(Ledger([ticket], days(0, 6))) == [1, 0, 2, 2, 1]
}

expect figures(Ledger([], days(0, 6))) == [0, 0, 0, 0, 0]
