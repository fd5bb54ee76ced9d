import ./promises { urgent_case }
import ./ticket { Event }
import ./timeline { utc }

// Dublin is then at work until 18:00 and Chicago until 23:00, and Bengaluru has gone home.
const arrived = "2026-11-02 15:00"

test "moving a paused ticket is a handoff, but not an answered one, or one to its own team" {
  case = urgent_case(arrived, [
    ("2026-11-02 15:10", :transferred(:front_desk)),
    ("2026-11-02 15:30", :paused),
    ("2026-11-02 16:00", :transferred(:engineering)),
    ("2026-11-02 16:10", :resumed),
    ("2026-11-02 16:20", :replied),
    ("2026-11-02 16:30", :transferred(:billing)),
  ])
  expect case.promises.flat_map(it => it.handoffs) == [
    Handoff {
      step: 3,
      at: utc("2026-11-02 16:00"),
      route: Route { sender: :front_desk, receiver: :engineering },
      is_receiver_away: true,
      time_left: 90,
    },
  ]
}

test "a handoff as time runs out, or after, has no time left and doesn't lead to the miss" {
  case = urgent_case(arrived, [
    ("2026-11-02 16:59", :transferred(:billing)),
    ("2026-11-02 17:00", :transferred(:front_desk)),
    ("2026-11-02 17:30", :transferred(:billing)),
  ])
  promise = case.promises[0]
  expect promise.handoffs.map(it => it.time_left) == [1, 0, 0]
  expect promise.handoff_to_miss()?.step == 1
}

test "handoffs in one minute stay with their own promises, and only the last leads to the miss" {
  events = [
    Event.transferred(:billing),
    :replied,
    :followed_up,
    :transferred(:front_desk),
    :transferred(:billing),
  ]
  found = urgent_case(arrived, events.map(event => (arrived, event))).promises
  expect found.map(promise => promise.handoffs.map(it => it.step)) == [[1], [4, 5]]
  expect found.map(promise => promise.handoff_to_miss()?.step) == [none, 5]
}
