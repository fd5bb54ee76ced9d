import ../records { invented_tickets }
import ../rules/promises { Case, Targets }
import ../rules/timeline

test "a seed always invents the same tickets, with every kind of event and none in the future" {
  tickets = invented_tickets()
  expect tickets == invented_tickets()
  expect tickets.all(ticket => ticket.latest().at < quarter.end)
  for event in [Event.replied, :followed_up, :paused, :resumed, :transferred(:billing), :reopened] {
    expect tickets.count(ticket => ticket.history.any(step => step.event == event)) > 100
  }
}

test "an incident makes its topic late far more often than usual" {
  tickets = invented_tickets()
  for incident in Incident.all {
    span = timeline.days(incident.first, incident.last)
    of_topic = tickets.filter(it => it.request.topic == incident.topic)
    during = percent_missed(of_topic.filter(it => span.has(it.arrived_at())))
    expect during > 3 * percent_missed(of_topic.filter(it => not span.has(it.arrived_at())))
  }
}

fn percent_missed(tickets: [Ticket]) -> Int {
  promises = tickets.flat_map(ticket => Case(ticket, Targets {}, quarter.end).promises)
  100 * promises.count(promise => promise.miss is not none) / promises.size
}
