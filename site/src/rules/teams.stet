// The four teams of an invented maker of electric bikes.
import ./calendar { Calendar, ClockChange, Holiday }
import ./timeline { date, day_length, hour }

pub table Team | label: Str    | city: Str   | calendar: Calendar {
  front_desk   | "Front desk"  | "Dublin"    | dublin
  billing      | "Billing"     | "Chicago"   | chicago
  engineering  | "Engineering" | "Bengaluru" | bengaluru
  logistics    | "Logistics"   | "Melbourne" | melbourne
}

const dublin = Calendar {
  utc_offset: 1 * hour,
  clock_change: ClockChange { at: date(2026, 10, 25) * day_length + 1 * hour, offset: 0 },
  opens: 8 * hour,
  closes: 18 * hour,
  holidays: [
    Holiday { day: date(2026, 10, 26), name: "October holiday" },
    Holiday { day: date(2026, 12, 25), name: "Christmas Day" },
    Holiday { day: date(2026, 12, 28), name: "St Stephen's holiday" },
    Holiday { day: date(2027, 1, 1), name: "New Year's Day" },
  ],
}

const chicago = Calendar {
  utc_offset: -5 * hour,
  clock_change: ClockChange { at: date(2026, 11, 1) * day_length + 7 * hour, offset: -6 * hour },
  opens: 9 * hour,
  closes: 17 * hour,
  holidays: [
    Holiday { day: date(2026, 11, 26), name: "Thanksgiving" },
    Holiday { day: date(2026, 11, 27), name: "Thanksgiving Friday" },
    Holiday { day: date(2026, 12, 25), name: "Christmas Day" },
    Holiday { day: date(2027, 1, 1), name: "New Year's Day" },
  ],
}

const bengaluru = Calendar {
  utc_offset: 5 * hour + 30,
  opens: 10 * hour,
  closes: 19 * hour,
  holidays: [
    Holiday { day: date(2026, 10, 20), name: "Dasara" },
    Holiday { day: date(2026, 11, 9), name: "Diwali" },
    Holiday { day: date(2026, 11, 10), name: "Diwali" },
    Holiday { day: date(2026, 12, 25), name: "Christmas Day" },
  ],
}

const melbourne = Calendar {
  utc_offset: 10 * hour,
  clock_change: ClockChange { at: date(2026, 10, 3) * day_length + 16 * hour, offset: 11 * hour },
  first_weekday: 1,
  last_weekday: 5,
  opens: 7 * hour,
  closes: 15 * hour,
  holidays: [
    Holiday { day: date(2026, 11, 3), name: "Melbourne Cup" },
    Holiday { day: date(2026, 12, 25), name: "Christmas Day" },
    Holiday { day: date(2026, 12, 26), name: "Boxing Day" },
    Holiday { day: date(2027, 1, 1), name: "New Year's Day" },
  ],
}
