import random
import ./garage { Holdup }
import ./passage { GateId }
import ./runs { crash_line, scenario_of }
import ./scenario { Node }

const visit: Str = """
  garage harbor on r1 has north south ramp
  1:00 north entry A
  2:00 south exit A
  """

fn play(more: Str, faults: Faults = Faults {}, seed: Int = 1, until: Time? = none) -> Outcome {
  run(scenario_of("{visit}\n{more}"), faults, seed, until)
}

// The minute at which each line was shown.
fn Outcome.posting_minutes(self) -> List<Int> {
  @notices.filter_map(((time, notice)) => if notice is :posted(_) { time / 60 } else { none })
}

fn Outcome.has_just_the_stay(self) -> Bool {
  @posting_minutes().size == 1
    and @garages[0].ledger.standing.keys() is [:stay(entry, exit)]
    and (entry.time, exit.time) == (3600, 7200)
}

test "a stay is final with the next watermarks" {
  expect play("").has_just_the_stay() and play("").posting_minutes() == [120]
}

test "a cut gate keeps a stay waiting, and is the only one named" {
  outcome = play("1:30 ramp cut until 3:00")
  ramp = GateId { garage: 0, lane: 2 }
  expect outcome.has_just_the_stay() and outcome.posting_minutes() == [180]
  expect outcome.notices.filter(((_, notice)) => notice is :overdue(_, _) | :caught_up(_)) == [
    (6000, :overdue(ramp, Holdup { held: 0, last_watermark: 5370, missing: 0 })),
    (10_860, :caught_up(ramp)),
  ]
}

test "a gate that never comes back keeps it waiting for good" {
  outcome = play(each("1:30 ramp cut", "1:30 ramp crash"))
  expect outcome.posting_minutes().is_empty() and outcome.garages[0].waiting.size == 1
}

test "a crash of any node, at any step, neither loses the stay nor doubles it" {
  node = each("north", "south", "ramp", "r1")
  onset = each("", "before-saving", "after-saving")
  time = each("1:00:00", "0:59:59", "1:00:01", "1:59:59", "2:00:01", "2:00:02", "2:00:31", "2:01")
  outcome = play("{time} {node} crash {onset} until 2:30")
  expect outcome.garages[0].ledger.standing.keys() is [:stay(entry, exit)]
    and (entry.time, exit.time) == (3600, 7200)
}

test "a line that was saved just before a crash is shown at the restart, once" {
  outcome = play("""
    1:30 ramp cut until 3:00
    2:30 north cut
    2:30 south cut
    2:59 r1 crash after-saving until 3:20
    """)
  expect outcome.has_just_the_stay() and outcome.posting_minutes() == [200]
}

test "the stay gets through a network that loses most messages" (seed: u8) {
  expect play("", Faults { loss: 60, repeat: 50, max_delay: 300 }, seed).has_just_the_stay()
}

test "a short cut inside a longer one neither ends it nor is announced" {
  outcome = play("1:30 ramp cut until 3:00\n1:40 ramp cut until 1:50")
  expect outcome.posting_minutes() == [180]
  expect outcome.notices.count(((_, notice)) => notice is :cut(_, _)) == 1
}

test "if a reconciler never comes back, the events are still at their gates" {
  outcome = play("0:30 r1 crash")
  expect outcome.down == [:reconciler(0)] and outcome.undelivered(0) == 2
}

const south = GateId { garage: 0, lane: 1 }

test "a crashed gate's slip is keyed in five minutes after it restarts" {
  outage = "1:50 south crash until 2:10"
  keyed_in = 2 * 3600 + 15 * 60
  before = play(outage, until: keyed_in - 1)
  expect before.slips is [:passage(slip)] and slip.source == :handwritten and slip.time == 7200
  expect before.gate_logs[south].is_empty() and before.undelivered(0) == 1

  after = play(outage, until: keyed_in)
  expect after.slips.is_empty() and after.gate_logs[south] == before.slips
  expect play(outage).has_just_the_stay() and play(outage).posting_minutes() == [135]
}

test "slips outlast a second crash before they're keyed in" {
  // Even if the slip reached the log, the gate never confirmed it, and so waits for it again.
  onset = each("", "before-saving", "after-saving")
  outcome = play("1:50 south crash until 2:10\n2:12 south crash {onset} until 2:30")
  expect outcome.has_just_the_stay() and outcome.posting_minutes() == [155]
}

// The minute at which the stay is final, if its slip is due at 2:15 and the gate crashes again.
fn final_after_second_crash(until: Str) -> Int? {
  play("1:50 south crash until 2:10\n2:14 south crash until {until}").posting_minutes().first()
}

// Slips miss their turn if their gate is down, or restarts in that very second.
test final_after_second_crash {
  "2:14:59" => 135
  "2:15:00" => 140
  "2:15:01" => 140
}

// The time of the south gate's first watermark after an outage that leaves it a slip.
fn watermarks_resume(restart: Str) -> Text? {
  for report in play("1:50 south crash until {restart}").journals[0] {
    if report is :watermark(gate, mark) and gate == south and mark.until > 7200 {
      return clock.show(mark.until)
    }
  }

  none
}

test watermarks_resume {
  "2:09:59" => "02:15:00"
  "2:10:00" => "02:15:00"
  "2:10:01" => "02:15:30"
}

test "a gate that's waiting for its slips still sends records, and sends them again" {
  // The exit is lost, and the request for it arrives at 2:00:32, just as the gate is back.
  outcome = play(
    """
      1:59:59 south cut until 2:00:01
      2:00:31 south crash until 2:00:32
      2:00:31 south entry SLIP
      2:01 south entry NEW
      """,
    until: 7200 + 120,
  )
  expect outcome.slips.size == 1
  expect outcome.garages[0].waiting.unordered() is [sent] and sent.plate == "NEW"
  expect outcome.has_just_the_stay() and outcome.posting_minutes() == [120]
}

test "a cut link loses a reconciler's request too" {
  // The exit is lost. The watermark of 2:00:30 arrives a second later, and is answered at once.
  lost_exit = "1:59:59 south cut until 2:00:01"
  soon_after = 7200 + 59
  expect play(lost_exit, until: soon_after).has_just_the_stay()

  // This cut is over by the time that the gate would send the exit again.
  lost_request = "{lost_exit}\n2:00:31 south cut until 2:00:32"
  expect play(lost_request, until: soon_after).undelivered(0) == 1
  expect play(lost_request).has_just_the_stay() and play(lost_request).posting_minutes() == [121]
}

test "a reconciler's restart neither clears a silent gate, nor blames the others" {
  outcome = play("1:30 ramp cut\n2:10 r1 crash until 2:40")
  ramp = GateId { garage: 0, lane: 2 }
  expect outcome.notices.filter(((_, notice)) => notice is :overdue(_, _) | :caught_up(_))
    == [(6000, :overdue(ramp, Holdup { held: 0, last_watermark: 5370, missing: 0 }))]
  expect outcome.overdue.keys() == [ramp]
}

test "an event that has overtaken a lost one isn't still to arrive" {
  outcome = play("1:59:59 south cut until 2:00:01\n2:00:05 south entry B", until: 7210)
  expect outcome.gate_logs[south].size == 2 and outcome.undelivered(0) == 1
}

test "a run goes on until a long outage is over" {
  expect play("1:30 {each("r1 crash", "south crash", "south cut")} until 9:00").has_just_the_stay()
}

// A second garage, whose reconciler keeps crashing for an hour, and whose chute goes silent for
// good. Many spells of running are within a second of a minute.
fn restless_mill(seed: Int) -> Scenario {
  var rng = random.new(seed), time = 0
  var story = "{visit}\ngarage mill on r2 has door chute\n{clock.show(rng.below(1800))} chute cut\n"
  while time < 3600 {
    start = time + [1, 59, 60, 61, 30 * rng.between(1, 18), rng.between(1, 600)][rng.below(6)]
    time = start + [1, 60 - start % 60, rng.between(1, 120), rng.between(1, 900)][rng.below(4)]
    story.add(crash_line(edit rng, "r2", start, time))
  }

  scenario_of(story)
}

// A plain model, which counts one second at a time. It returns the first check at which a
// reconciler has had ten minutes of running since the given time.
fn alert_due(scenario: Scenario, outcome: Outcome, node: Node, since: Time) -> Time? {
  var is_up = true, spell = 0, counted = 0, counted_before_spell = 0
  for now in 0..=outcome.end {
    if outcome.notices.has((now, :restarted(node))) {
      is_up = true
      spell = 0
      counted_before_spell = counted
    }

    if outcome.notices.has((now, :crashed(node))) {
      is_up = false
      if spell < 60 { counted = counted_before_spell }
    }

    if not is_up { continue }
    if counted >= 600 and now % 60 == 0 {
      // An outage of under a minute ends just after a check that's in the same second.
      is_missed = spell == 0
        and scenario.incidents.any(
          ((start, incident)) => incident is :crash(_, _, until)
            and until == now
            and now - start < 60
        )
      if not is_missed { return now }
    }

    spell += 1
    if now >= since { counted += 1 }
  }

  none
}

test "however a reconciler crashes, its silent gate is reported on time, and no other" (seed: Int) {
  set_time_limit(120s)
  scenario = restless_mill(seed)
  outcome = run(scenario, Faults {}, seed)
  chute = GateId { garage: 1, lane: 1 }
  var vouched: Time = 0
  for report in outcome.journals[1] {
    if report is :watermark(gate, mark) and gate == chute { vouched = mark.until }
  }

  alerts = outcome.notices.filter(((_, notice)) => notice is :overdue(_, _) | :caught_up(_))
  expect alerts is [(time, :overdue(gate, _))]
    and gate == chute
    and time == alert_due(scenario, outcome, :reconciler(1), vouched)
}

test "a mistaken void is made good by a slip for a neighbouring second" {
  outcome = play("3:00 north void exit A at 2:00\n4:00 south exit A written 2:00:01")
  expect outcome.garages[0].ledger.standing.keys() is [:stay(entry, exit)]
    and (entry.time, exit.time) == (3600, 7201)
}

// The entry is read again three seconds later.
fn play_with_double(more: Str) -> Outcome {
  scenario = scenario_of("{visit}\n1:00:03 north entry A\n{more}")
  run(Scenario { ..scenario, double_reads: 5 }, Faults {}, 1)
}

test "a crash at a kept read, at its double or between them doesn't move the stay's entry" {
  (start, end) =
    each(("0:59:59", "1:00:02"), ("0:59:59", "1:10"), ("1:00:01", "1:00:02"), ("1:00:01", "1:10"))
  onset = each("", "before-saving", "after-saving")
  outcome = play_with_double("{start} north crash {onset} until {end}")
  expect outcome.has_just_the_stay()
  doubles = outcome.notices.filter(((_, notice)) => notice is :double_of(_))
  expect doubles is [(3603, :double_of(kept))] and kept.time == 3600
}

test "a double isn't a write that a gate can crash at" {
  onset = each("before-saving", "after-saving")
  outcome = play_with_double("1:00:01 north crash {onset} until 1:10")
  expect not outcome.notices.any(((_, notice)) => notice is :crashed(_))
}
