import ./timeline { utc }

// A ticket that arrives at `team`, and then has these events, each with its time in UTC.
pub fn story(
  team: Team,
  arrived: Str,
  events: [(Str, Event)],
  id: Int = 1,
  topic: Topic = :account,
  priority: Priority = :normal,
) -> Ticket {
  request = Request { customer: "Ada", subject: "Question {id}", topic, priority }
  var ticket = Ticket(id, request, team, utc(arrived))
  for (at, event) in events {
    ticket.record(event, utc(at)) catch _ { panic("that story can't happen") }
  }

  ticket
}

test "a ticket is rebuilt as it was at any minute" {
  ticket = story(:front_desk, "2026-10-05 09:00", [
    ("2026-10-05 10:00", :transferred(:billing)),
    ("2026-10-05 15:00", :closed),
    ("2026-10-07 08:00", :reopened),
  ])
  expect not ticket.is_open_at(utc("2026-10-05 08:59"))
  expect ticket.holder_at(utc("2026-10-05 09:59")) == :front_desk
  expect ticket.holder_at(utc("2026-10-05 10:00")) == :billing
  expect ticket.is_open_at(utc("2026-10-05 14:59"))
  expect not ticket.is_open_at(utc("2026-10-05 15:00"))
  expect ticket.latest().status == :owed(utc("2026-10-07 08:00"))
}

test "a history that can't have happened is refused" {
  var ticket = story(:front_desk, "2026-10-05 09:00", [])
  expect ticket.record(:replied, 0) fails Refusal.out_of_order
  expect ticket.record(each(Event.reopened, :resumed, :arrived), 600) fails Refusal.impossible
  ticket.record(:closed, 600)
  expect ticket.record(each(Event.closed, :transferred(:billing)), 600) fails Refusal.impossible
}
