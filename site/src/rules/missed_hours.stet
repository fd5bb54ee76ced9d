// The hours of a team's own week in which its time ran out.
import ./late_list { LateTicket }
import ./promises { Miss }
import ./teams { Team }
import ./timeline { hour, weekday_of }

spec fn ran_out_in(miss: Miss, weekday: Int, start_hour: Int) -> Bool {
  last_minute = miss.ran_out_at.checked_sub(1) else return false
  wall = miss.team.calendar.local_time(last_minute)
  weekday_of(wall.day) == weekday and 60 * start_hour <= wall.time < 60 * (start_hour + 1)
}

// A team's misses, counted by the local weekday and hour of the last minute that was allowed.
pub fn misses_by_hour(late: [LateTicket], team: Team) -> Map<(Int, Int), Int> {
  claim every weekday: Int {
    every start: Int {
      (result.get((weekday, start)) else 0)
        == late.count(it => it.miss.team == team and ran_out_in(it.miss, weekday, start))
    }
  }

  var counts = Map<(Int, Int), Int>()
  for ticket in late {
    if ticket.miss.team != team { continue }
    local = team.calendar.local_time(ticket.miss.ran_out_at - 1)
    counts.get_or_insert((weekday_of(local.day), local.time / hour), 0) += 1
  }

  counts
}
