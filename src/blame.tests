// These read who is blamed from the printed summary.
import random
import ./clock { show }
import ./display { played, summary }
import ./network { Faults, Percent }
import ./runs { crash_line, scenario_of }
import ./scenario { Node, Scenario }
import ./simulation

// Three garages on two reconcilers, for half an hour. Cars keep coming, some gates are cut off for
// good, and the reconcilers crash. The run stops around the end of the last outage.
fn restarts(seed: Int) -> (Scenario, Time) {
  var rng = random.new(seed), last = 0
  var story = "garage g on r has a b\ngarage h on s has c\ngarage i on r has d e\n"
  for gate in "a b c d e".words() {
    if rng.below(4) == 0 { story.add("{show(30 * rng.below(60))} {gate} cut\n") }
    for _ in 0..rng.below(12) {
      story.add("{show(30 * rng.below(60) + rng.below(3))} {gate} entry X\n")
    }
  }

  for _ in 0..rng.between(1, 6) {
    start = 30 * rng.below(50) + rng.below(3)
    until = start + [1, 30, 60, rng.between(1, 900)][rng.below(4)]
    story.add(crash_line(edit rng, "r s", start, until))
    last = max(last, until)
  }

  scenario = scenario_of(story)
  (scenario, last + [-1, 0, 1, 59, 60, rng.below(35), rng.below(120)][rng.below(7)])
}

// The garage and the node that each line of "Held up" names, and its reason.
fn held_up(layout: Layout, outcome: Outcome) -> List<(Size, Node, Text)> {
  text = summary(layout, outcome)
  (_, some(rest)) = text.cut_text("Held up\n") else return []
  rest.cut_text("\n\n").0.lines().map(line => {
    (names, some(reason)) = line.cut_text(": ") else panic("no reason")
    [site, "by", _, name] = names.words().list() else panic("no names")
    garage = layout.sites.find_where(other => other.name == site) else panic("no such garage")
    (garage, layout.find(name) else panic("no such node"), copy reason)
  })
}

test "whenever a run stops, no sound gate is blamed for an outage, and no holdup is hidden" (
  seed: Int,
) {
  set_time_limit(120s)
  (scenario, end) = restarts(seed)
  outcome = simulation.run(scenario, Faults {}, seed, end)
  lines = held_up(scenario.layout, outcome)
  for at, garage in outcome.garages {
    reconciler = Node.reconciler(scenario.layout.sites[at].reconciler)
    named = lines.filter(line => line.0 == at).map(line => line.1)
    if outcome.down.has(reconciler) {
      expect named == [reconciler]
      continue
    }

    restart = outcome.notices.last_where(((_, notice)) => notice == :restarted(reconciler))?.0
    is_recent = restart is some(time) and end - time < 60
    var is_any_spared = false
    for gate in scenario.layout.gates_of(at) {
      vouched = garage.feeds[gate.lane].complete_until
      is_sound = not outcome.notices.any(((_, notice)) => notice == :cut(gate, none))
      is_named = named.has(:gate(gate))

      // A sound gate is named only for the wait until its next watermark, and its answer to that.
      if is_sound and is_named { expect end - vouched <= 33 }

      is_waited_for = garage.waiting.unordered().any(passage => passage.time >= vouched)
      is_spared = is_recent and restart is some(time) and vouched < time
      expect is_named == (outcome.overdue.has(gate) or (is_waited_for and not is_spared))
      if is_waited_for and not is_named { is_any_spared = true }
    }

    expect lines.filter(line => (line.0, line.1) == (at, reconciler)).map(line => line.2)
      == if is_any_spared and restart is some(time) { ["it restarted at {show(time)}"] } else { [] }
  }
}

test "a gate is spared for 59 seconds after a restart, and a first start spares none" {
  cut = "garage g on r has a b\n0:00 b cut\n0:00 a entry X\n"
  by_gate = "Held up\n  g by gate b: no watermark since 00:00:00, 1 event waits for it\n"
  expect played(cut, "0:00:40", summary).contains("{by_gate}\n")

  restarted = "{cut}0:01 r crash until 0:02"
  expect played(restarted, "0:02:59", summary)
    .contains("Held up\n  g by reconciler r: it restarted at 00:02:00\n\n")
  expect played(restarted, "0:03", summary).contains("{by_gate}\n")
}

test "whoever is named, the furthest behind is first, and ties go as declared" (
  seed: Int,
  loss: Percent,
) {
  set_time_limit(120s)
  (scenario, end) = restarts(seed)
  for faults in [Faults {}, Faults { loss, max_delay: 60 }] {
    outcome = simulation.run(scenario, faults, seed, end)
    places = held_up(scenario.layout, outcome).map(((at, node, _)) => {
      vouched = outcome.garages[at].feeds.map(feed => feed.complete_until)
      match node {
        :gate(gate) => (vouched[gate.lane], at, gate.lane)
        :reconciler(_) => (vouched.sorted()[0], at, vouched.size)
      }
    })

    expect places == places.sorted()
  }
}
