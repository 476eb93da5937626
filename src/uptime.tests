// It runs until 100, then for a spell from 200, and then from 300 to 310.
fn seconds_with(spell: Time, since: Time) -> Int {
  var uptime = Uptime()
  uptime.crash(100)
  uptime.restart(200)
  uptime.crash(200 + spell)
  uptime.restart(300)
  uptime.seconds_since(since, 310)
}

test seconds_with {
  59, 0   => 110
  60, 0   => 170
  60, 70  => 100
  60, 150 => 70
  60, 255 => 15
  60, 304 => 6
}

test "a restart is recent for under a minute, and the first start isn't one" {
  var uptime = Uptime()
  expect uptime.recent_restart(0) is none and uptime.recent_restart(59) is none

  uptime.crash(0)
  uptime.restart(1)
  expect uptime.recent_restart(60) == 1 and uptime.recent_restart(61) is none
}
