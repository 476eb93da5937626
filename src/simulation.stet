// Runs a scenario, one step at a time.
import ./agenda { Agenda }
import ./clock { Time }
import ./network { Faults, Network }
import ./outcome { Outcome, outcome_of }
import ./scenario { Scenario }
import ./world { World }

// Each simulated hour costs memory, even with no cars, so a mistyped time could use it all up.
pub const latest_end: Time = 10_000 * 3600

pub data TooLong { end: Time }

// The same arguments always give the same outcome. By default the run ends once the last incident
// has had ample time to settle.
//
// It's `simd` for the wider moves, which speed up the agenda in the loop below.
pub simd fn run(scenario: Scenario, faults: Faults, seed: Int, until: Time? = none) -> Outcome {
  // **Never rewritten, and shown once,** whatever crashed: the ledgers that the disks give back at
  // the end are exactly the lines that the operator was shown along the way.
  claim if succeeds { result.matches_what_was_shown(scenario.layout) }

  // Whatever it's given, the simulation never heads for a time past 10000:00:00, or reaches one.
  claim before Agenda.next(_, last) { last <= 10_000 * 3600 }
  claim before World.handle(stepped, _) { stepped.now <= 10_000 * 3600 }

  // Every gate has the window that was asked for, so with 0 none ignores anything.
  claim before World.handle(stepped, _) {
    every _, booth in stepped.booths { booth.camera.window == scenario.double_reads }
  }

  // A run is refused for its own end, and not for any later time in the scenario.
  claim fails == ((until else (scenario.last_time() + 3600 + 4 * faults.max_delay)) > 10_000 * 3600)

  end = until else (scenario.last_time() + 3600 + 4 * faults.max_delay)
  if end > latest_end { fail TooLong { end } }

  var world = World(scenario, Network(faults, seed))
  while world.advance(end) is some(step) {
    invariant world.has_kept_reads()
    invariant every _, booth in world.booths { booth.camera.window == scenario.double_reads }

    world.handle(step)
  }

  outcome_of(world, end)
}
