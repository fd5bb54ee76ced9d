import ../rules/timeline { day_length }
import ../wording

test "every time of day reads back, with or without its colon" {
  for minutes in 0..day_length {
    text = wording.time(minutes)
    expect to_minutes(text) == minutes and to_minutes(text.replace(":", "")) == minutes
  }
}

test to_minutes {
  "9:05"    => 545
  " 9:05 "  => 545
  "905"     => 545
  ""        => none
  "12"      => none
  ":30"     => none
  "12:5"    => none
  "1:234"   => none
  "24:00"   => none
  "12:60"   => none
  "-1:30"   => none
  "00930"   => none
  "1::3"    => none
  "9:05 PM" => none
}
