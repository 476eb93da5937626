import random
import ./clock { Time, show }
import ./network { Faults }
import ./operator { Notice }
import ./passage { Direction }
import ./runs { audited_run, crash_line, pick, scenario_of, standing_visits }
import ./samples { seen }
import ./scenario { Scenario }
import ./simulation

// The time of each double, and of the read that it repeats.
fn doubles(window: Window, passages: [Passage]) -> List<(Time, Time)> {
  var camera = Camera(window), found = List<(Time, Time)>()
  for passage in passages {
    if camera.screen(passage) is some(kept) { found.push((passage.time, kept.time)) }
  }

  found
}

test "the window includes both its ends, and a double starts none of its own" {
  direction = each(Direction.all)
  reads = [10, 10, 15, 16, 21, 22].map(time => seen(direction, time))
  expect doubles(5, reads) == [(10, 10), (15, 10), (21, 16)]
}

test "a window of 0 ignores nothing, even in the same second" {
  expect doubles(0, [seen(:entry, 10), seen(:entry, 10)]).is_empty()
}

test "only the last kept read of the same plate counts" {
  expect doubles(60, [seen(:entry, 10), seen(:exit, 10), seen(:entry, 11)]).is_empty()
  expect doubles(60, [seen(:entry, 10), seen(:entry, 11, "OTHER"), seen(:entry, 12)]) == [(12, 10)]
}

test "a slip isn't ignored, and neither starts a window nor ends one" {
  slip = Passage { ..seen(each(Direction.all), 11), source: :handwritten }
  expect doubles(5, [slip, slip, seen(:entry, 12)]).is_empty()
  expect doubles(5, [seen(:entry, 10), slip, seen(:entry, 12)]) == [(12, 10)]
}

// Two cars are read again and again within two minutes, among slips, edits and short crashes. The
// lines aren't in order of time, and no edit is timed before an event's line.
fn flurry(seed: Int, window: Window) -> Scenario {
  var rng = random.new(seed), story = "garage g on r has a b\ngarage h on r has c\n"
  for _ in 0..80 {
    time = rng.below(120)
    gate = pick(edit rng, "a b c")
    event = "{pick(edit rng, "entry exit")} {pick(edit rng, "A B")}"
    story.add("{show(time)} {gate} {event}\n")

    soon = time + rng.below(4)
    until = soon + rng.between(1, 10)
    story.add(match rng.below(10) {
      0 => "{show(soon)} {gate} {event} written {show(rng.between(time, soon))}\n"
      1 => "0:03 {gate} void {event} at {show(soon)}\n"
      2 => "0:03 {gate} amend {event} at {show(soon)} to C\n"
      3 | 4 => crash_line(edit rng, gate, soon, until)
      else => "{show(soon)} {gate} {event}\n"
    })
  }

  Scenario { ..scenario_of(story), double_reads: window }
}

// A plain model, which searches all the reads that were kept. It returns the scenario with its
// doubles deleted and the option off, and a notice for each double.
fn delete_doubles(scenario: Scenario) -> (Scenario, List<(Time, Notice)>) {
  var rest = Scenario { layout: scenario.layout }
  var kept = List<Passage>(), notices = List<(Time, Notice)>()
  for (time, incident) in scenario.incidents.sorted_by(((time, _)) => time) {
    if incident is :passage(passage) and passage.source == :camera {
      alike = kept.filter(other => other.gate == passage.gate and other.plate == passage.plate)
      if scenario.double_reads > 0
          and alike.last() is some(last)
          and last.direction == passage.direction
          and time <= last.time + scenario.double_reads {
        notices.push((time, :double_of(last)))
        continue
      }

      kept.push(passage)
    }

    rest.incidents.push((time, incident))
  }

  (rest, notices)
}

test "a run is the same as if its doubles were deleted, but for a notice of each" (
  seed: Int,
  window: Window,
) {
  set_time_limit(120s)
  scenario = flurry(seed, window)
  (rest, notices) = delete_doubles(scenario)
  faults = Faults { loss: 30, repeat: 30, max_delay: 60 }
  var outcome = audited_run(scenario, faults, seed, until: 900)
  expect outcome.notices.filter(((_, notice)) => notice is :double_of(_)) == notices

  outcome.notices.retain(((_, notice)) => notice is not :double_of(_))
  plain = simulation.run(rest, faults, seed, until: 900)
  expect outcome.notices == plain.notices and outcome.messages == plain.messages
  expect outcome.gate_logs == plain.gate_logs and outcome.slips == plain.slips
}

test "crashes and network faults don't change the stays, though doubles are ignored" (
  seed: Int,
  window: Window,
) {
  set_time_limit(120s)
  stormy = flurry(seed, window)
  incidents = stormy.incidents.filter(((_, incident)) => incident is not :crash(_, _, _))
  troubled = simulation.run(stormy, Faults { loss: 30, repeat: 30, max_delay: 60 }, seed)
  calm = simulation.run(Scenario { ..stormy, incidents }, Faults {}, seed)
  expect troubled.garages.map(standing_visits) == calm.garages.map(standing_visits)
}
