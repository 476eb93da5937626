// Makes up a scenario from a seed.
import cli
import random
import ./clock { Time }
import ./edits { Edit }
import ./machine { Onset }
import ./network { Percent }
import ./passage { Direction, GateId, Passage }
import ./scenario { Incident, Layout, Node, Scenario, Site }

type Positive = u32 where it >= 1

pub data Plan {
  garages: Positive = 3,  // named G1, G2 and so on
  gates: Positive = 3,  // at each garage, named G1.1, G1.2 and so on
  reconcilers: Positive = 2,  // which take the garages in turn
  visits: Size = 200,  // how many times a car really comes and goes
  hours: Positive = 12,  // each car first arrives within this many hours
  late: Percent = 5,  // percent of entries and exits that are handwritten, and keyed in later
  missed: Percent = 2,  // percent that nobody records
  misread: Percent = 0,  // percent that are recorded under a wrong plate, and amended later
  crashes: Size = 6,  // of gates and reconcilers
  cuts: Size = 3,  // of a gate's link, for a while
  silence: List<Text> = [],  // cut this gate off for good, halfway through the hours
}

pub Plan is cli.Cli { silence as "--silence GATE" }

pub data NoSuchGate { name: Text }

const minute = 60
const hour = 60 * minute

type Generator { plan: Plan, rng: random.Rng, scenario: Scenario }

pub fn generate(plan: Plan, seed: Int) -> Scenario {
  // The network draws from stream 0, so its options don't change the traffic.
  var generator = Generator {
    plan,
    rng: random.stream(seed, 1),
    scenario: Scenario { layout: layout_of(plan) },
  }

  generator.add_cars()
  generator.add_outages()
  for name in plan.silence {
    some(:gate(gate)) = generator.scenario.layout.find(name) else fail NoSuchGate { name }
    generator.scenario.incidents.push((Int(plan.hours) * hour / 2, :cut(gate, none)))
  }

  add_misreads(edit generator.scenario, plan.misread, seed)
  generator.scenario
}

// These draw from a stream of their own, and so leave the rest as it would have been.
fn add_misreads(edit scenario: Scenario, chance: Percent, seed: Int) {
  var rng = random.stream(seed, 2), amendments = List<(Time, Incident)>()
  for edit timed in scenario.incidents {
    keyed_in = timed.0
    if edit timed.1 is :passage(passage) and rng.below(100) < chance {
      amendment = Edit {
        plate: "BAD{(amendments.size + 1).zero_pad(3)}",
        direction: passage.direction,
        event_time: passage.time,
        new_plate: passage.plate,
        time: keyed_in + rng.between(10 * minute, 6 * hour),
        gate: passage.gate,
        order: amendments.size,
      }

      passage.plate = amendment.plate
      amendments.push((amendment.time, :edit(Frozen.of(amendment))))
    }
  }

  scenario.incidents.append(amendments)
}

fn layout_of(plan: Plan) -> Layout {
  Layout {
    reconcilers: List.filled_by(plan.reconcilers, at => "R{at + 1}"),
    sites: List.filled_by(plan.garages, garage => Site {
      name: "G{garage + 1}",
      reconciler: garage % plan.reconcilers,
      gates: List.filled_by(plan.gates, lane => "G{garage + 1}.{lane + 1}"),
    }),
  }
}

// Most cars come back, since that's when a late or missed event confuses the pairing.
fn Generator.add_cars(edit self) {
  var visits_left = @plan.visits, cars = 0
  while visits_left > 0 {
    cars += 1
    plate = "CAR{cars.zero_pad(3)}"
    garage = @rng.below(@plan.garages)
    visits = min(visits_left, @rng.between(1, 4))
    visits_left -= visits

    var time = @any_time()
    for _ in 0..visits {
      @add_passage(plate, :entry, time, garage)
      time += @rng.between(5 * minute, 3 * hour)
      @add_passage(plate, :exit, time, garage)
      time += @rng.between(10 * minute, 90 * minute)
    }
  }
}

fn Generator.add_passage(edit self, plate: Str, direction: Direction, time: Time, garage: Size) {
  if @happens(@plan.missed) { return }
  is_late = @happens(@plan.late)
  keyed_in = if is_late { time + @rng.between(10 * minute, 6 * hour) } else { time }
  passage = Passage {
    plate,
    direction,
    time,
    gate: @any_gate(garage),
    source: if is_late { :handwritten } else { :camera },
  }

  @scenario.incidents.push((keyed_in, :passage(passage)))
}

fn Generator.add_outages(edit self) {
  for _ in 0..@plan.crashes {
    start = @any_time()
    until = start + @rng.between(10, 30 * minute)
    onset = Onset.all[@rng.below(Onset.all.size)]
    node: Node = if @happens(50) {
      :reconciler(@rng.below(@plan.reconcilers))
    } else {
      :gate(@any_gate(@rng.below(@plan.garages)))
    }

    @scenario.incidents.push((start, :crash(node, onset, until)))
  }

  for _ in 0..@plan.cuts {
    start = @any_time()
    until = start + @rng.between(5 * minute, 2 * hour)
    gate = @any_gate(@rng.below(@plan.garages))
    @scenario.incidents.push((start, :cut(gate, until)))
  }
}

fn Generator.happens(edit self, chance: Percent) -> Bool { @rng.below(100) < chance }

fn Generator.any_time(edit self) -> Time { @rng.below(Int(@plan.hours) * hour) }

fn Generator.any_gate(edit self, garage: Size) -> GateId {
  GateId { garage, lane: @rng.below(@plan.gates) }
}
