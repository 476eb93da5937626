// Simulated time.

// Seconds since midnight on the first day. Every node reads the same clock.
pub type Time = Size

// Hours go on counting after the first day, so 26:00:00 is two in the morning on the second.
pub fn show(time: Time) -> Text {
  "{(time / 3600).zero_pad(2)}:{(time / 60 % 60).zero_pad(2)}:{(time % 60).zero_pad(2)}"
}

// Reads H:MM or H:MM:SS.
pub fn parse(text: Str) -> Time? {
  (hours, after_hours) = text.cut(':')
  (minutes, seconds) = (try after_hours).cut(':')
  whole_hours = try u32.of(try hours.parse_digits(10))
  Int(whole_hours) * 3600 + (try sixtieths(minutes)) * 60 + (try sixtieths(seconds else "00"))
}

type Sixtieths = Int where 0 <= it < 60

fn sixtieths(digits: Str) -> Sixtieths? {
  if digits.size == 2 { Sixtieths.of(try digits.parse_digits(10)) } else { none }
}

test parse {
  "8:05"                 => 29_100
  "26:01:01"             => 93_661
  "08"                   => none
  "08:5"                 => none
  "08:60"                => none
  "-1:00"                => none
  "08:00:00:00"          => none
  "99999999999999999:00" => none
}

test "a time reads back as it's shown" (time: u32) { expect parse(show(time)) == Int(time) }

test show {
  0              => "00:00:00"
  8 * 3600       => "08:00:00"
  26 * 3600 + 61 => "26:01:01"
}
