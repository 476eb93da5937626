// Whole runs on made-up traffic, compared with what the cars really did.
import ./audit { pair_all, visit_of }
import ./network { Faults }
import ./runs { audited_run, bad_network, standing_visits }
import ./simulation

const stormy = Plan {
  garages: 2,
  gates: 2,
  reconcilers: 2,
  visits: 30,
  hours: 3,
  late: 25,
  missed: 10,
  crashes: 20,
}

// The passages that reach a garage's gates, to be logged or put on slips.
fn recorded_at(scenario: Scenario, garage: Size) -> List<Passage> {
  scenario.incidents.filter_map(
    ((_, incident)) => if incident is :passage(passage) and passage.gate.garage == garage {
      passage
    } else {
      none
    }
  )
}

test "in the end, the ledgers pair exactly the passages that anyone recorded" (seed: Int) {
  set_time_limit(120s)
  outcome = audited_run(generate(stormy, seed), bad_network, seed)
  for at, garage in outcome.garages {
    recorded = recorded_at(generate(stormy, seed), at)
    expect standing_visits(garage) == pair_all(recorded)
    expect garage.waiting.is_empty() and outcome.undelivered(at) == 0
  }
}

test "if nothing is missed, each visit ends up as exactly one stay" (seed: Int) {
  set_time_limit(120s)
  outcome = audited_run(generate(Plan { ..stormy, missed: 0 }, seed), bad_network, seed)
  findings = outcome.garages.flat_map(garage => garage.ledger.standing.keys())
  expect findings.size == stormy.visits and findings.all(finding => finding is :stay(_, _))
}

test "the network alone never causes a correction" (seed: Int) {
  set_time_limit(120s)
  outcome = audited_run(generate(Plan { ..stormy, late: 0, crashes: 0 }, seed), bad_network, seed)
  expect outcome.garages.all(garage => garage.ledger.lines.all(line => line.corrects is none))
}

// Half an hour at one garage, with nothing late. Most times are on a watermark's beat, so that
// cars, crashes, restarts and slips often fall in the same second. Outages overlap, and a few never
// end.
fn crowded(seed: Int) -> Scenario {
  layout = layout_of(Plan { garages: 1, gates: 2, reconcilers: 1 })
  var scenario = Scenario { layout }, rng = random.new(seed)
  for _ in 0..30 {
    passage = Passage {
      plate: "CAR{rng.below(3)}",
      direction: Direction.all[rng.below(2)],
      time: near_a_beat(edit rng, 30 * minute),
      gate: GateId { garage: 0, lane: rng.below(2) },
      source: :camera,
    }

    scenario.incidents.push((passage.time, :passage(passage)))
  }

  for _ in 0..rng.below(10) {
    start = near_a_beat(edit rng, 30 * minute)
    until: Time? = if rng.below(20) == 0 { none } else { start + near_a_beat(edit rng, 6 * minute) }
    scenario.incidents.push(
      (start, :crash(layout.nodes()[rng.below(3)], Onset.all[rng.below(3)], until))
    )
  }

  scenario
}

fn near_a_beat(edit rng: random.Rng, last_beat: Time) -> Time {
  30 * rng.between(1, last_beat / 30) + [-1, 0, 0, 0, 1][rng.below(5)]
}

test "if nothing is late, every final line is true, whatever crashes and whenever the run stops" (
  seed: Int,
) {
  set_time_limit(120s)
  for scenario in [crowded(seed), generate(Plan { ..stormy, late: 0 }, seed)] {
    settled: Time = scenario.last_time() + hour
    midway: Time = random.stream(seed, 2).below(scenario.last_time())
    for (faults, until) in [(Faults {}, settled), (bad_network, settled), (bad_network, midway)] {
      for at, garage in simulation.run(scenario, faults, seed, until).garages {
        truth = pair_all(recorded_at(scenario, at))
        for line in garage.ledger.lines {
          expect line.corrects is none
          expect line.findings.all(finding => truth.has(visit_of(finding)))
        }
      }
    }
  }
}

test "a watermark covers every passage that had reached its gate, on a slip or not" (seed: Int) {
  set_time_limit(120s)
  for scenario in [crowded(seed), generate(stormy, seed)] {
    outcome = simulation.run(scenario, Faults {}, seed)
    for (time, incident) in scenario.incidents {
      :passage(passage) = incident else continue
      log = outcome.gate_logs[passage.gate]
      number =
        log.find_where(record => record is :passage(logged) and logged.key() == passage.key())
      for report in outcome.journals[scenario.layout.sites[passage.gate.garage].reconciler] {
        if report is :watermark(gate, mark) and gate == passage.gate and mark.until >= time {
          expect number is some(logged_at) and logged_at < mark.count
        }
      }
    }
  }
}

test "the audit passes at any moment, on any network" (seed: Int, loss: Percent, until: u16) {
  set_time_limit(120s)
  expect audited_run(
    generate(stormy, seed),
    Faults { ..bad_network, loss },
    seed,
    Int(until) / 3,
  ) succeeds
}

test "at any moment, each event is counted once: as filed, waiting or to arrive" (
  seed: Int,
  minutes: u8,
) {
  set_time_limit(120s)
  until = Int(minutes) * minute

  // Half of the passages are keyed in again later, besides those that a crash doubles.
  var scenario = generate(stormy, seed), rng = random.new(seed)
  for (time, incident) in copy scenario.incidents {
    if incident is :passage(passage) and rng.below(2) == 0 {
      again = Passage { ..passage, gate: GateId { ..passage.gate, lane: 0 }, source: :handwritten }
      scenario.incidents.push((time + rng.below(hour), :passage(again)))
    }
  }

  outcome = simulation.run(scenario, bad_network, seed, until)
  for at, garage in outcome.garages {
    var recorded = Set<(Text, Direction, Time)>()
    for (time, incident) in scenario.incidents {
      if incident is :passage(passage) and passage.gate.garage == at and time <= until {
        recorded.add((passage.plate, passage.direction, passage.time))
      }
    }

    filed = garage.ledger.histories.values().sum(history => history.passages.size)
    expect filed + garage.waiting.size + outcome.undelivered(at) == recorded.size
  }
}

test "a stormy run really has corrections, both kinds of crash, and passages recorded twice" {
  outcome = audited_run(generate(Plan { ..stormy, visits: 200 }, 1), bad_network, 1)
  notices = outcome.notices.map(((_, notice)) => notice)
  expect notices.any(notice => notice is :posted(posting) and posting.line.corrects is not none)
  expect notices.any(notice => notice is :crashed(:gate(_)))
  expect notices.any(notice => notice is :crashed(:reconciler(_)))

  logged = outcome.gate_logs.values().flat_map(log => log.map(record => record.as_slip()))
  expect Set.of(logged).size < logged.size
}

// The tests above would pass on traffic that had none of the trouble that they're about.
test "the traffic has every kind of trouble that its plan asks for, at every node" {
  scenario = generate(Plan { ..stormy, visits: 500, crashes: 100, cuts: 7, silence: ["G2.1"] }, 1)
  expect scenario.layout.sites.map(site => site.reconciler) == [0, 1]

  var passages = List<Passage>(), crashes = Set<(Node, Onset)>(), cuts = 0
  for (time, incident) in scenario.incidents {
    match incident {
      :passage(passage) => {
        expect (time > passage.time) == (passage.source == :handwritten)
        passages.push(passage)
      }
      :edit(_) => panic("nothing was misread")
      :crash(node, onset, _) => crashes.add((node, onset))
      :cut(_, some(_)) => cuts += 1
      :cut(gate, none) => expect gate == GateId { garage: 1, lane: 0 } and time == 90 * minute
    }
  }

  expect 860 < passages.size < 940
  expect 180 < passages.count(passage => passage.source == :handwritten) < 270
  expect Set.of(passages.map(passage => passage.gate)) == Set.of(scenario.layout.gates())
  expect crashes.size == 6 * 3 and cuts == 7
}

test "a misread has a plate of its own and one amendment, and the traffic is otherwise the same" {
  (misread, fewest, most) = each((Percent(30), 260, 340), (Percent(100), 1000, 1000))
  plan = Plan { ..stormy, visits: 500, missed: 0, silence: ["G2.1"] }
  (right, wrong) = (generate(plan, 1).incidents, generate(Plan { ..plan, misread }, 1).incidents)

  var amendments = Map<Text, Frozen<Edit>>()
  for (time, incident) in wrong[right.size..] {
    :edit(change) = incident else panic("only amendments are added")
    expect change.time == time and amendments.put(change.plate, change) is none
  }

  expect fewest <= amendments.size <= most
  for at, (keyed_in, incident) in wrong[..right.size] {
    if incident is :passage(passage) and amendments.swap_remove(passage.plate) is some(change) {
      expect change.target() == passage.key() and change.gate == passage.gate
      expect 10 * minute <= change.time - keyed_in <= 6 * hour
      expect not passage.plate.starts_with("CAR")
      expect change.new_plate is some(plate)
        and right[at] == (keyed_in, :passage(Passage { ..passage, plate }))
    } else {
      expect right[at] == (keyed_in, incident)
    }
  }

  expect amendments.is_empty()
}

test "misreads don't change what a settled run ends with" (seed: Int, misread: Percent) {
  set_time_limit(120s)
  outcome = audited_run(generate(Plan { ..stormy, misread }, seed), bad_network, seed)
  for at, garage in outcome.garages {
    recorded = recorded_at(generate(stormy, seed), at)
    expect standing_visits(garage) == pair_all(recorded)
    expect garage.ledger.parked().all(entry => entry.plate.starts_with("CAR"))
    expect garage.waiting_edits.is_empty() and outcome.undelivered(at) == 0
  }
}
