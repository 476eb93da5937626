// Helpers for the tests that run a whole simulation.
import random
import ./audit { Visit, visit_of }
import ./clock { Time, show }
import ./garage { Garage }
import ./network { Faults }
import ./outcome { Outcome }
import ./scenario { Scenario }
import ./script
import ./simulation

pub const bad_network = Faults { loss: 40, repeat: 40, max_delay: 300 }

pub fn scenario_of(story: Str) -> Scenario {
  script.parse(story) catch _ { panic("bad script") }
}

// Fails if the audit does.
pub fn audited_run(scenario: Scenario, faults: Faults, seed: Int, until: Time? = none) -> Outcome {
  outcome = simulation.run(scenario, faults, seed, until)
  audit.check(scenario.layout, outcome)
  outcome
}

// The findings that no line has corrected.
pub fn standing_visits(garage: Garage) -> Set<Visit> {
  Set.of(garage.ledger.standing.keys().map(visit_of))
}

// Draws one of the words.
pub fn pick(edit rng: random.Rng, words: Str) -> Text {
  choices = words.words().list()
  choices[rng.below(choices.size)]
}

// A script's line for an outage. It draws one of the nodes, and when the crash strikes.
pub fn crash_line(edit rng: random.Rng, nodes: Str, start: Time, until: Time) -> Text {
  node = pick(edit rng, nodes)
  onset = ["", "before-saving", "after-saving"][rng.below(3)]
  "{show(start)} {node} crash {onset} until {show(until)}\n"
}
