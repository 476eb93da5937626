// What a run leaves behind: the nodes' disks, and all that the operator saw.
import ./clock { Time }
import ./edits { Edit }
import ./garage { Garage }
import ./network { Tally }
import ./operator { Notice, doubles_shown, shown }
import ./passage { EventKey, GateId }
import ./protocol { Record, Report }
import ./scenario { Layout, Node }
import ./uptime { Uptime }
import ./world { World }

pub data Outcome {
  end: Time,
  notices: List<(Time, Notice)>,
  garages: List<Garage>,  // as a restart would recover them
  gate_logs: Map<GateId, List<Record>>,
  journals: List<List<Report>>,  // by reconciler
  slips: List<Record>,           // written while a gate was down, and not keyed in yet
  down: List<Node>,
  uptimes: List<Uptime>,  // by reconciler
  overdue: Set<GateId>,   // those that the operator was alerted to, and that are still behind
  messages: Tally,
}

// Each garage waits for all of its gates, and its ledger has just the lines that were shown.
pub spec fn Outcome.matches_what_was_shown(self, layout: Layout) -> Bool {
  @garages.size == layout.sites.size and every id, garage in @garages {
    garage.feeds.size == layout.sites[id].gates.size and garage.ledger.lines == shown(@notices, id)
  }
}

// Ends a run. The garages come from the disks alone, so every run also tries out recovery.
pub fn outcome_of(take world: World, end: Time) -> Outcome {
  claim result.matches_what_was_shown(old world.layout)
  claim (old world.operator.notices).is_prefix_of(result.notices)
  claim doubles_shown(result.notices) == doubles_shown(old world.operator.notices)

  down = world.layout.nodes().filter(node => not world.is_up(node))
  world.stop(end)

  var garages = List<Garage>(), overdue = copy world.operator.overdue
  for garage, site in world.layout.sites {
    invariant every id, done in garages {
      done.feeds.size == world.layout.sites[id].gates.size
        and done.ledger.lines == shown(world.operator.notices, id)
    }

    node = world.reconcilers[site.reconciler].node else panic("it was just rebuilt")
    garages.push(node.garages[garage])

    // A gate may have caught up since it was last checked.
    for gate in world.layout.gates_of(garage) {
      if node.is_up_to_date(gate, end) { overdue.swap_remove(gate) }
    }
  }

  Outcome {
    end,
    notices: world.operator.notices,
    garages,
    gate_logs: Map.of_pairs(world.booths.map((gate, booth) => (gate, booth.machine.disk))),
    journals: world.reconcilers.map(machine => machine.disk),
    slips: world.booths.values().flat_map(booth => booth.slips),
    down,
    uptimes: world.operator.uptimes,
    overdue,
    messages: world.network.tally,
  }
}

// How many of a garage's events and edits are only in a gate's log or on a slip.
pub fn Outcome.undelivered(self, garage: Size) -> Int {
  var records = @slips.filter(slip => slip.gate().garage == garage)
  for lane, feed in @garages[garage].feeds {
    records.extend(@gate_logs[GateId { garage, lane }][feed.first_missing..])
  }

  var events = Set<EventKey>(), changes = Set<Frozen<Edit>>()
  for record in records {
    match record {
      :passage(passage) => events.add(passage.key())
      :edit(change) => changes.add(change)
    }
  }

  events.count(event => not @garages[garage].arrived.has(event))
    + changes.count(change => not @garages[garage].arrived_edits.has(change))
}
