// Simulated time.

// Seconds since midnight on the first day. Every node reads the same clock.
pub type Time = Size

// Hours go on counting after the first day, so 26:00:00 is two in the morning on the second.
pub fn show(time: Time) -> Text {
  "{(time / 3600).zero_pad(2)}:{(time / 60 % 60).zero_pad(2)}:{(time % 60).zero_pad(2)}"
}

test show {
  0              => "00:00:00"
  8 * 3600       => "08:00:00"
  26 * 3600 + 61 => "26:01:01"
}
