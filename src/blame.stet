// Decides who is holding each garage up when a run ends.
import ./clock { Time }
import ./garage { Holdup }
import ./outcome { Outcome }
import ./passage { GateId }
import ./scenario { Layout }

pub type Cause = gate_behind(GateId, Holdup) | reconciler_down | reconciler_restarted(at: Time)

// `stuck_at` is the time up to which the gate has vouched, or for a reconciler, the whole garage.
pub data Blame { garage: Size, stuck_at: Time, cause: Cause }

// Whoever is furthest behind comes first. The sort is stable, so ties go by garage, and then as
// `blames_at` gives them.
pub fn blames(layout: Layout, outcome: Outcome) -> List<Blame> {
  var all = List<Blame>()
  for at in 0..outcome.garages.size { all.append(blames_at(layout, outcome, at)) }
  all.sort_by(blame => blame.stuck_at)
  all
}

// A garage's gates as declared, and then its reconciler. No gate is blamed for its reconciler's
// outage.
fn blames_at(layout: Layout, outcome: Outcome, at: Size) -> List<Blame> {
  (reconciler, horizon) = (layout.sites[at].reconciler, outcome.garages[at].horizon())
  if outcome.down.has(:reconciler(reconciler)) {
    return [Blame { garage: at, stuck_at: horizon, cause: :reconciler_down }]
  }

  var found = layout.gates_of(at).filter_map(gate => blame_of_gate(outcome, gate))
  restart = outcome.uptimes[reconciler].recent_restart(outcome.end) else return found

  // A reconciler that has just restarted takes the place of the gates that this excuses.
  if found.any(blame => is_excused(outcome, blame, restart)) {
    found.retain(blame => not is_excused(outcome, blame, restart))
    found.push(Blame { garage: at, stuck_at: horizon, cause: :reconciler_restarted(restart) })
  }

  found
}

// A gate is behind if something waits for it, or if it was reported and hasn't caught up.
fn blame_of_gate(outcome: Outcome, gate: GateId) -> Blame? {
  garage = outcome.garages[gate.garage]
  holdup = garage.holdup(gate.lane)
  if holdup.held == 0 and not outcome.overdue.has(gate) { return none }

  stuck_at = garage.feeds[gate.lane].complete_until
  Blame { garage: gate.garage, stuck_at, cause: :gate_behind(gate, holdup) }
}

// A gate that hasn't vouched up to the restart may just not have been heard yet. That's no excuse
// for one that was reported.
fn is_excused(outcome: Outcome, blame: Blame, restart: Time) -> Bool {
  blame.cause is :gate_behind(gate, _)
    and blame.stuck_at < restart
    and not outcome.overdue.has(gate)
}
