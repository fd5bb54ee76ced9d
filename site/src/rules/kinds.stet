// How much of a miss's allowed time was used by teams other than the one that missed it.
import ./late_list { LateTicket }
import ./promises { Case, Miss, Promise }
import ./teams { Team }

pub table Kind | label: Str  | meaning: Str {
  own          | "Own"       | "No other team used any of the time."
  shared       | "Shared"    | "Other teams used some of the time, up to half."
  inherited    | "Inherited" | "Other teams together used more than half of the time."
}

pub fn used_by_others(miss: Miss) -> Int {
  Team.all.sum(team => if team == miss.team { 0 } else { miss.used_by(team) })
}

pub fn kind_of(miss: Miss) -> Kind {
  others = used_by_others(miss)
  if others == 0 { :own } else if others > miss.used_by(miss.team) { :inherited } else { :shared }
}

// Each miss has the kind that its parts and its allowed time give it.
pub proof fn kinds_follow_the_parts(case: Case, promise: Promise, miss: Miss) {
  require case.promises.has(promise) and promise.miss == miss

  spec others = case.allowed - miss.used_by(miss.team)
  claim used_by_others(miss) == others
  claim (kind_of(miss) == :own) == every team: Team { team == miss.team or miss.used_by(team) == 0 }
  claim (kind_of(miss) == :inherited) == (2 * others > case.allowed)
}

// How many of the late tickets are this team's, and of this kind.
pub fn count(late: [LateTicket], team: Team, kind: Kind) -> Int {
  late.count(it => it.miss.team == team and kind_of(it.miss) == kind)
}

// None of a team's late tickets is left out of its kinds, or counted in two.
pub proof fn kinds_add_up(late: [LateTicket], team: Team) {
  claim Kind.all.sum(kind => count(late, team, kind)) == late.count(it => it.miss.team == team)
}

// The parts of all of a team's late tickets, added up.
pub fn total_parts(late: [LateTicket], team: Team) -> List<Int> {
  spec missed = late.filter(it => it.miss.team == team)
  claim result.size == Team.all.size
  claim every user: Team { result[Int(user)] == missed.sum(it => it.miss.used_by(user)) }

  Team.all.map(user => late.sum(it => if it.miss.team == team { it.miss.used_by(user) } else { 0 }))
}
