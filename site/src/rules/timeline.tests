// Reads a time in UTC that's written as "2026-10-05 09:30".
pub fn utc(text: Str) -> Int {
  moment = time.parse("{text.replace(" ", "T")}:00Z") else panic("that isn't a time")
  (moment.ms() - day_zero.start_of_day().ms()) / 60_000
}

expect utc("2026-10-06 01:05") == 1505
