import ./promises { urgent_case }

// Dublin is then at work until 18:00, and Chicago until 23:00.
const arrived = "2026-11-02 15:00"

fn misses_of(case: Case) -> List<Miss> { case.promises.filter_map(it => it.miss) }

test "a miss is shared from the others' first minute, and inherited once they pass half" {
  (moved_at, others, kind) = each(
    ("2026-11-02 15:00", 0, Kind.own),
    ("2026-11-02 15:01", 1, Kind.shared),
    ("2026-11-02 16:00", 60, Kind.shared),
    ("2026-11-02 16:01", 61, Kind.inherited),
    ("2026-11-02 16:59", 119, Kind.inherited),
  )
  miss = misses_of(urgent_case(arrived, [(moved_at, :transferred(:billing))]))[0]
  expect miss.team == :billing and miss.parts == [others, 120 - others, 0, 0]
  expect used_by_others(miss) == others and kind_of(miss) == kind
}

test "a team that held the ticket twice gets both spells, and nobody gets a pause" {
  case = urgent_case(arrived, [
    ("2026-11-02 15:20", :transferred(:billing)),
    ("2026-11-02 15:50", :paused),
    ("2026-11-02 16:10", :resumed),
    ("2026-11-02 16:20", :transferred(:front_desk)),
  ])
  miss = misses_of(case)[0]
  expect miss.parts == [80, 40, 0, 0] and kind_of(miss) == :shared
}

test "time that ran afterward, or on another promise, is no part of a miss" {
  case = urgent_case(arrived, [
    ("2026-11-02 17:00", :transferred(:billing)),
    ("2026-11-02 19:00", :replied),
    ("2026-11-02 20:00", :followed_up),
  ])
  found = misses_of(case)
  expect found.map(it => it.parts) == [[120, 0, 0, 0], [0, 120, 0, 0]]
  expect found.map(kind_of) == [:own, :own]
}
