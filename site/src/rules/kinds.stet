// How much of a miss's allowed time was used by teams other than the one that missed it.
import ./lateness { LateTicket }
import ./promises { Miss }
import ./teams { Team }

pub table Kind | label: Str  | meaning: Str {
  own          | "Own"       | "No other team used any of the time."
  shared       | "Shared"    | "Other teams used some of the time, up to half."
  inherited    | "Inherited" | "Other teams together used more than half of the time."
}

pub fn used_by_others(miss: Miss) -> Int {
  Team.all.sum(team => if team == miss.team { 0 } else { miss.used_by(team) })
}

pub fn kind_of(miss: Miss) -> Kind {
  others = used_by_others(miss)
  if others == 0 { :own } else if others > miss.used_by(miss.team) { :inherited } else { :shared }
}

// How many of the late tickets are this team's, and of this kind.
pub fn count(late: [LateTicket], team: Team, kind: Kind) -> Int {
  late.count(it => it.miss.team == team and kind_of(it.miss) == kind)
}

// The parts of all of a team's late tickets, added up.
pub fn total_parts(late: [LateTicket], team: Team) -> List<Int> {
  Team.all.map(user => late.sum(it => if it.miss.team == team { it.miss.used_by(user) } else { 0 }))
}
