import ./promises { urgent_case }
import ./timeline { days }

test "a late reply at midnight is in the share of the day that it begins" {
  // Melbourne is at work across midnight UTC.
  cases = [urgent_case("2026-10-05 21:00", [("2026-10-06 00:00", :replied)], team: :logistics)]
  expect score(replies_in(cases, days(0, 0))) == Score { replies: 0, late: 0 }
  expect score(replies_in(cases, days(1, 1))) == Score { replies: 1, late: 1 }
}
