// The rules of a reconciling node, which keeps the ledgers of some garages.
//
// It saves only a journal of the reports that told it something new. A ledger depends on nothing
// but those reports and their order, so replaying the journal gives back the very same lines.
import ./clock { Time }
import ./feed { complete_until_is_exact }
import ./garage { Garage }
import ./passage { GateId }
import ./protocol { Report, Request }
import ./uptime { Spell, Uptime, seconds_in }

// How far a gate may fall behind before it's worth the operator's attention.
const patience = 10 * 60

pub type Reconciler {
  pub readonly garages: Map<Size, Garage>,

  // What it was started from, and then each report that it said to save.
  pub readonly journal: ProofOnly<List<Report>>,
}
  // All that it knows of a garage comes from the journal.
  claim every id, garage in @garages { is_replay(garage, id, @journal) }

// The garage is exactly what a new one becomes, when it's given its reports from the journal.
spec fn is_replay(garage: Garage, id: Size, journal: [Report]) -> Bool {
  replay(id, garage.feeds.size, journal) is some(replayed) and identical(replayed, garage)
}

pub spec fn replay(id: Size, gate_count: Size, journal: [Report]) -> Garage? {
  last = journal.last() else return new_garage(gate_count)
  before = try replay(id, gate_count, journal[..journal.size - 1])
  if last.sender().garage == id { before.after(last) } else { before }
}

// Only proofs call this, as with `Garage.after`.
fn new_garage(gate_count: Size) -> Garage? {
  if gate_count > 0 { Garage(gate_count) } else { none }
}

// **A crash loses nothing.** A node that's started from another's journal has the same garages:
// the same lines, the same records waiting, and the same account of what each gate has sent.
pub proof fn restart_gives_back(crashed: Reconciler, restarted: Reconciler, id: Size) {
  require restarted.journal == crashed.journal
  require crashed.garages.has(id), restarted.garages.has(id)
  require restarted.garages[id].feeds.size == crashed.garages[id].feeds.size
  claim identical(restarted.garages[id], crashed.garages[id])
}

// It has just these garages, each with a feed for every gate.
pub spec fn Reconciler.has_gates(self, gate_counts: Map<Size, Size>) -> Bool {
  every id: Size { @garages.get(id)?.feeds.size == gate_counts.get(id) }
}

// What the host has to do after a report.
pub data Response {
  // Append the report to the journal. Until that's done, nobody may be shown the ledgers, since a
  // crash would take their newest lines back.
  must_save: Bool,
  request: Request? = none,
}

// Starts or restarts a node. `gate_counts` says how many gates each of its garages has.
pub fn Reconciler.start(gate_counts: Map<Size, Size>, journal: [Report]) -> Reconciler {
  claim result.journal == journal
  claim result.has_gates(gate_counts)

  var garages = Map<Size, Garage>()
  for id, count in gate_counts { garages[id] = Garage(count) }
  for at, report in journal {
    invariant every id, garage in garages { is_replay(garage, id, journal[..at]) }

    _ = garages[report.sender().garage].receive(report)
  }

  Reconciler { garages, journal: proof_only(journal) }
}

pub fn Reconciler.receive(edit self, report: Report) -> Response {
  require @garages.has(report.sender().garage)

  // The report goes to its own garage, so all that `Garage.receive` claims is true of that one. The
  // others stay as they were.
  claim every id: Size { @garages.has(id) == (old @garages).has(id) }
  claim every id, garage in old @garages {
    if id == report.sender().garage {
      garage.after(report) is some(after) and identical(@garages[id], after)
    } else {
      identical(@garages[id], garage)
    }
  }

  // **Never lost.** A new event is held at its garage unless it's struck, and has to be saved.
  claim if report is :record(_, :passage(passage)) and result.must_save {
    @garages[passage.gate.garage].accounts_for(passage.key())
  }

  // A watermark counts for the gate that it names.
  claim if report is :watermark(gate, mark) {
    @garages[gate.garage].feeds[gate.lane].has_watermark(mark)
  }

  claim result.must_save == not (old @garages)[report.sender().garage].has_report(report)

  claim @journal == old @journal + if result.must_save { [report] } else { [] }

  // **Never rewritten,** at this garage or any other.
  claim every id, garage in old @garages {
    @garages.has(id) and garage.ledger.lines.is_prefix_of(@garages[id].ledger.lines)
  }

  // Each watermark is answered with a request for just the records that are missing under it.
  claim if report is :watermark(gate, mark) {
    every number: Size {
      (result.request is some(request) and request.gate == gate and request.numbers.has(number))
        == (number < mark.count and not @garages[gate.garage].feeds[gate.lane].has(number))
    }
  }

  must_save = @garages[report.sender().garage].receive(report)
  if must_save { @journal = proof_only(@journal + [report]) }
  :watermark(gate, mark) = report else return Response { must_save }

  // A repeated watermark is answered too, in case the last answer was lost.
  numbers = @garages[gate.garage].feeds[gate.lane].missing(mark)
  Response { must_save, request: if numbers.is_empty() { none } else { Request { gate, numbers } } }
}

pub fn Reconciler.is_up_to_date(self, gate: GateId, now: Time) -> Bool {
  claim if now >= 600 {
    result == @garages[gate.garage].feeds[gate.lane].vouches_for(now - 600)
  }

  feed = @garages[gate.garage].feeds[gate.lane]

  // Without this step, the proof needs a long search.
  proof complete_until_is_exact(feed, max(now - patience, 0))
  now - feed.complete_until < patience
}

// A gate looks behind after this node's outage through no fault of its own, so only running time
// counts against it.
pub fn Reconciler.is_overdue(self, gate: GateId, uptime: Uptime, now: Time) -> Bool {
  require now >= uptime.changed_at

  // It's overdue once this node has run for ten minutes in all, since the time that it vouched for.
  claim result
    == (seconds_in(
      uptime.spells + [Spell { start: uptime.changed_at, end: now }],
      @garages[gate.garage].feeds[gate.lane].complete_until,
    ) >= 600)

  // This is the usual case, and saves adding up every spell.
  if @is_up_to_date(gate, now) { return false }
  uptime.seconds_since(@garages[gate.garage].feeds[gate.lane].complete_until, now) >= patience
}
