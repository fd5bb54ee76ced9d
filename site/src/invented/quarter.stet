// The thirteen weeks that the page shows, and what went wrong in them.
import ../rules/ticket { Topic }
import ../rules/timeline { date, day_length }

pub const day_count = 91
pub const last_day = day_count - 1

// The records stop at this minute.
pub const end = day_count * day_length

// An incident multiplies a topic's arrivals by up to `surge`.
pub table Incident | label: Str       | first: Int         | last: Int          | topic: Topic | surge: F64 {
  firmware         | "Bad firmware"   | date(2026, 11, 5)  | date(2026, 11, 12) | :app         | 6.0
  sale             | "Black Friday"   | date(2026, 11, 25) | date(2026, 12, 2)  | :payments    | 7.0
  christmas        | "Christmas rush" | date(2026, 12, 16) | date(2026, 12, 23) | :deliveries  | 5.0
}

// How bad an incident is on a day, from 0 to 1. It peaks on its third day, and then fades.
pub fn Incident.strength(self, day: Int) -> F64 {
  peak = @first + 2
  if day < @first or day > @last { return 0.0 }
  if day <= peak {
    F64(day - @first + 1) / 3.0
  } else {
    F64(@last + 2 - day) / F64(@last + 2 - peak)
  }
}
