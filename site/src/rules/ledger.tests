import ./ticket { story }
import ./timeline { days }

fn figures(ledger: Ledger) -> List<Int> {
  [ledger.opening, ledger.arrivals, ledger.reopenings, ledger.closures, ledger.closing]
}

test "an event at midnight belongs to the day that it begins" {
  tickets = [story(:billing, "2026-10-06 00:00", [("2026-10-07 00:00", :closed)])]
  expect figures(Ledger(tickets, days(0, 0))) == [0, 0, 0, 0, 0]
  expect figures(Ledger(tickets, days(1, 1))) == [0, 1, 0, 0, 1]
  expect figures(Ledger(tickets, days(2, 2))) == [1, 0, 0, 1, 0]
}

test "a ticket that's closed and reopened twice, once within a minute, counts each time" {
  ticket = story(:billing, "2026-10-01 09:00", [
    ("2026-10-05 10:00", :closed),
    ("2026-10-05 10:00", :reopened),
    ("2026-10-06 10:00", :closed),
    ("2026-10-07 10:00", :reopened),
  ])
  expect figures(Ledger([ticket], days(0, 6))) == [1, 0, 2, 2, 1]
}

expect figures(Ledger([], days(0, 6))) == [0, 0, 0, 0, 0]

// A team's five figures for a day, and then its transfers in and out.
fn for_team(ticket: Ticket, day: Int, team: Team?) -> (List<Int>, Int, Int) {
  ledger = Ledger([ticket], days(day, day), team: team)
  (figures(ledger), ledger.transfers_in, ledger.transfers_out)
}

test "an event counts for the team that held the ticket then, even within one minute" {
  ticket = story(:front_desk, "2026-10-05 09:00", [
    ("2026-10-05 09:00", :transferred(:billing)),
    ("2026-10-05 09:00", :closed),
    ("2026-10-05 09:00", :reopened),
    ("2026-10-05 09:00", :transferred(:logistics)),
  ])
  expect for_team(ticket, 0, :front_desk) == ([0, 1, 0, 0, 0], 0, 1)
  expect for_team(ticket, 0, :billing) == ([0, 0, 1, 1, 0], 1, 1)
  expect for_team(ticket, 0, :engineering) == ([0, 0, 0, 0, 0], 0, 0)
  expect for_team(ticket, 0, :logistics) == ([0, 0, 0, 0, 1], 1, 0)
  expect for_team(ticket, 0, none) == ([0, 1, 1, 1, 1], 0, 0)
}

test "an answered ticket that's transferred at midnight opens that day with its sender" {
  ticket = story(:front_desk, "2026-10-05 09:00", [
    ("2026-10-05 10:00", :replied),
    ("2026-10-06 00:00", :transferred(:billing)),
  ])
  expect for_team(ticket, 0, :front_desk) == ([0, 1, 0, 0, 1], 0, 0)
  expect for_team(ticket, 1, :front_desk) == ([1, 0, 0, 0, 0], 0, 1)
  expect for_team(ticket, 1, :billing) == ([0, 0, 0, 0, 1], 1, 0)
  expect for_team(ticket, 2, :billing) == ([1, 0, 0, 0, 1], 0, 0)
}

test "a transfer to the team that has the ticket is neither in nor out" {
  ticket = story(:billing, "2026-10-05 09:00", [("2026-10-05 10:00", :transferred(:billing))])
  expect for_team(ticket, 0, :billing) == ([0, 1, 0, 0, 1], 0, 0)
}
