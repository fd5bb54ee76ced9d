import ./ticket { story }
import ./timeline { utc }

fn between(from: Str, to: Str) -> Span { Span { from: utc(from), to: utc(to) } }

test "the clock skips a weekend, a change of the clocks and a holiday" {
  // Dublin has an hour left on Friday, and is next at work on Tuesday at 08:00 UTC.
  ticket = story(:front_desk, "2026-10-23 16:00", [])
  span = between("2026-10-23 16:00", "2026-10-27 08:30")
  expect time_used(ticket, span) == 90
  expect reaches(ticket, span, 60) == utc("2026-10-23 17:00")
  expect reaches(ticket, span, 61) == utc("2026-10-27 08:01")
  expect reaches(ticket, span, 91) is none
}

test "a pause stops the clock, and a transfer moves it to the new team's hours" {
  ticket = story(:front_desk, "2026-11-02 09:00", [
    ("2026-11-02 09:20", :paused),
    ("2026-11-02 11:00", :resumed),
    ("2026-11-02 11:10", :transferred(:billing)),
  ])
  found = stretches(ticket, between("2026-11-02 09:00", "2026-11-02 15:45"))
  expect found.map(it => (it.team, it.phase, it.span.length())) == [
    (:front_desk, :running, 20),
    (:front_desk, :with_customer, 100),
    (:front_desk, :running, 10),
    (:billing, :off_hours, 230),
    (:billing, :running, 45),
  ]
}
