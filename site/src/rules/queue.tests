import ../invented/quarter
import ./promises { Targets }
import ./ticket { story }

fn band_label(age: Int) -> Text {
  cases = [Case(story(:billing, "2026-10-05 00:00", []), Targets {}, quarter.end)]
  queue_at(cases, age)[0].band().label
}

test band_label {
  0    => "Under 6 hours"
  359  => "Under 6 hours"
  360  => "6 to 24 hours"
  1439 => "6 to 24 hours"
  1440 => "1 to 2 days"
  2879 => "1 to 2 days"
  2880 => "2 to 4 days"
  5759 => "2 to 4 days"
  5760 => "4 days or more"
}

test "a ticket that's never answered is still overdue once the records have ended" {
  case = Case(story(:billing, "2026-12-30 15:00", []), Targets {}, quarter.end)
  expect standing_at(case, quarter.end + each(-1, 0, 5000)) == :overdue
}
