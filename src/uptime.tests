// It runs until 100, then for a spell from 200, and then from 300 to 310.
fn seconds_with(spell: Time, since: Time) -> Int {
  var uptime = Uptime()
  uptime.crash(100)
  uptime.restart(200)
  uptime.crash(200 + spell)
  uptime.restart(300)
  uptime.seconds_since(since, 310)
}

test seconds_with {
  59, 0   => 110
  60, 0   => 170
  60, 70  => 100
  60, 150 => 70
  60, 255 => 15
  60, 304 => 6
}
