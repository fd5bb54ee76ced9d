// Invents the quarter's tickets. Nothing here decides who is late. People just take more or less
// time, and the rules measure the histories afterward.
import random { Rng }
import ../rules/teams { Team }
import ../rules/ticket { Event, Priority, Ticket, Topic }
import ../rules/timeline { day_length, day_of, hour, weekday_of }
import ./quarter { Incident }
import ./requests

// Tickets begin before the quarter does, so that it opens with a backlog.
const first_day = -14

table arrivals_a_day(topic: Topic) -> F64 {
  :account or :deliveries => 7.0
  :app or :payments       => 6.0
  :refunds or :repairs    => 4.0
}

table specialist(topic: Topic) -> Team {
  :account              => :front_desk
  :payments or :refunds => :billing
  :app or :repairs      => :engineering
  :deliveries           => :logistics
}

// The working minutes that a team typically takes to get to a ticket.
table usual_wait(priority: Priority) -> F64 {
  :urgent => 32.0
  :high   => 60.0
  :normal => 115.0
}

pub fn invent(seed: Int) -> List<Ticket> {
  var rng = random.new(seed), tickets = List<Ticket>()
  for day in first_day..=quarter.last_day {
    for (at, topic) in arrivals_on(edit rng, day) {
      team = if rng.chance(0.6) { Team.front_desk } else { specialist(topic) }
      var ticket = Ticket(1001 + tickets.size, requests.invent(edit rng, topic), team, at)
      play_out(edit rng, edit ticket)
      tickets.push(ticket)
    }
  }

  tickets
}

fn arrivals_on(edit rng: Rng, day: Int) -> List<(Int, Topic)> {
  var arrivals = List<(Int, Topic)>()
  for topic in Topic.all {
    surge =
      Incident.all.filter(it => it.topic == topic).sum(it => (it.surge - 1.0) * it.strength(day))
    lull = if weekday_of(day) >= 5 { 0.65 } else { 1.0 }
    expected = arrivals_a_day(topic) * (1.0 + surge) * lull
    for _ in 0..around(edit rng, expected, spread: 0.2) {
      arrivals.push((day * day_length + rng.below(day_length), topic))
    }
  }

  arrivals.sorted_by(it => it.0)
}

fn play_out(edit rng: Rng, edit ticket: Ticket) {
  while next_event(edit rng, ticket) is some((event, at)) and at < quarter.end {
    ticket.record(event, at) catch _ { panic("an invented event doesn't fit its history") }
  }
}

fn next_event(edit rng: Rng, ticket: Ticket) -> (Event, Int)? {
  latest = ticket.latest()
  customer_writes = latest.at + around(edit rng, F64(9 * hour))
  match latest.status {
    :owed(_) => team_acts(edit rng, ticket)
    :paused(_) => if rng.chance(0.88) {
      (:resumed, customer_writes)
    } else {
      (:closed, after_working(latest.team, latest.at + 5 * day_length, rng.below(4 * hour)))
    }
    :answered => if rng.chance(0.2) {
      (:followed_up, customer_writes)
    } else {
      (:closed, customer_writes)
    }
    :closed => if rng.chance(0.08) { (:reopened, customer_writes + day_length) } else { none }
  }
}

fn team_acts(edit rng: Rng, ticket: Ticket) -> (Event, Int) {
  latest = ticket.latest()
  event = choose_action(edit rng, ticket.request.topic, latest.team)
  effort = if event == :replied { 1.0 } else { 0.6 }
  wait = usual_wait(ticket.request.priority) * effort * strain(latest.team, day_of(latest.at))
  (event, after_working(latest.team, latest.at, around(edit rng, wait)))
}

fn choose_action(edit rng: Rng, topic: Topic, team: Team) -> Event {
  if team != specialist(topic) and rng.chance(0.75) { return :transferred(specialist(topic)) }

  // A refund often has to wait for the warehouse to find the bike that was sent back.
  if topic == :refunds and team == :billing and rng.chance(0.4) { return :transferred(:logistics) }
  if rng.chance(0.18) { :paused } else { :replied }
}

// How many times slower than usual a team is on a day.
fn strain(team: Team, day: Int) -> F64 {
  1.0 + Incident.all.filter(it => specialist(it.topic) == team).sum(it => 5.0 * it.strength(day))
}

// When a team that starts at `from` has put in `minutes` of work.
fn after_working(team: Team, from: Int, minutes: Int) -> Int {
  var at = from, left = minutes
  loop {
    next = team.calendar.next_change(at)
    if team.calendar.duty_at(at) == :working {
      if left < next - at { return at + left }
      left -= next - at
    }

    at = next
  }
}

// A whole number that's usually near `typical`, and now and then several times that.
fn around(edit rng: Rng, typical: F64, spread: F64 = 0.85) -> Int {
  (typical * (spread * rng.normal()).exp()).ceil().to_int() else panic("that isn't a number")
}
