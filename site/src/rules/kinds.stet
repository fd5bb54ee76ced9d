// How much of a miss's allowed time was used by teams other than the one that missed it.
import ./promises { Miss }
import ./teams { Team }

pub table Kind | label: Str  | meaning: Str {
  own          | "Own"       | "No other team used any of the time."
  shared       | "Shared"    | "Other teams used some of the time, up to half."
  inherited    | "Inherited" | "Other teams together used more than half of the time."
}

pub fn used_by_others(miss: Miss) -> Int {
  Team.all.sum(team => if team == miss.team { 0 } else { miss.used_by(team) })
}

pub fn kind_of(miss: Miss) -> Kind {
  others = used_by_others(miss)
  if others == 0 { :own } else if others > miss.used_by(miss.team) { :inherited } else { :shared }
}
