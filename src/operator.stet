// The operator's side of a run, which no crash touches: what they've been shown, and which gates
// they've been alerted to.
import ./clock { Time }
import ./garage { Holdup }
import ./ledger { Line }
import ./passage { GateId, Passage }
import ./reconciler { Reconciler }
import ./scenario { Layout, Node }
import ./uptime { Uptime }

// A ledger's line as the operator was shown it, and how long the journal was at that moment.
pub data Posting { garage: Size, position: Size, line: Line, journal_size: Size }

pub type Notice =
  | posted(Posting)
  | cut(GateId, until: Time?)
  | crashed(Node)
  | restarted(Node)
  | overdue(GateId, Holdup)
  | caught_up(GateId)
  | double_of(kept: Passage)

pub type Operator {
  pub readonly notices: List<(Time, Notice)> = [],
  pub readonly lines_shown: List<Size>,  // by garage
  pub readonly uptimes: List<Uptime>,    // by reconciler
  pub readonly overdue: Set<GateId> = Set(),

  // The doubles among the notices. With a field of their own, proofs can see that code which
  // doesn't write it shows no double.
  pub readonly doubles: ProofOnly<List<(Time, Passage)>> = proof_only([]),
}
  claim @doubles == doubles_shown(@notices)
  claim every garage, count in @lines_shown { shown(@notices, garage).size == count }

  // Each line is shown under its own number, which is how a correction points to it.
  claim every (_, notice) in @notices {
    if notice is :posted(posting) {
      shown(@notices, posting.garage).get(posting.position) == posting.line
    }
  }

  // Nothing that they've seen is taken back.
  claim every method { (old @notices).is_prefix_of(@notices) }

// The lines that the operator has been shown for a garage, in order.
pub spec fn shown(notices: [(Time, Notice)], garage: Size) -> [Line] {
  notices.flat_map(((_, notice)) => if notice is :posted(posting) and posting.garage == garage {
    [posting.line]
  } else {
    []
  })
}

// Each double that the operator has been shown: when that was, and the read that it repeats.
pub spec fn doubles_shown(notices: [(Time, Notice)]) -> [(Time, Passage)] {
  notices.flat_map(((time, notice)) => if notice is :double_of(kept) { [(time, kept)] } else { [] })
}

pub spec fn Operator.differs_only_in_notices(self, earlier: Operator) -> Bool {
  identical(self, Operator { ..earlier, notices: @notices, doubles: @doubles })
}

pub fn Operator.new(layout: Layout) -> Operator {
  Operator {
    lines_shown: List.filled(layout.sites.size, 0),
    uptimes: List.filled(layout.reconcilers.size, Uptime()),
  }
}

pub fn Operator.note_cut(edit self, now: Time, gate: GateId, until: Time?) {
  @notices.push((now, :cut(gate, until)))
}

pub fn Operator.note_crash(edit self, now: Time, node: Node) {
  if node is :reconciler(at) { @uptimes[at].crash(now) }
  @notices.push((now, :crashed(node)))
}

pub fn Operator.note_restart(edit self, now: Time, node: Node) {
  if node is :reconciler(at) { @uptimes[at].restart(now) }
  @notices.push((now, :restarted(node)))
}

pub fn Operator.note_double(edit self, now: Time, take kept: Passage) {
  @doubles = proof_only(@doubles + [(now, kept)])
  @notices.push((now, :double_of(kept)))
}

// The operator reads each ledger from where they left off, so a restart shows no line twice.
pub fn Operator.show_new_lines(
  edit self,
  now: Time,
  garage: Size,
  lines: [Line],
  journal_size: Size,
) {
  proved require shown(@notices, garage).is_prefix_of(lines)
  claim identical(self, Operator { ..old self, notices: @notices, lines_shown: @lines_shown })
  claim shown(@notices, garage) == lines
  claim every other: Size {
    other == garage or shown(@notices, other) == shown(old @notices, other)
  }

  for position in @lines_shown[garage]..lines.size {
    invariant @lines_shown == (old @lines_shown).with_item_at(garage, position)

    // The operator has read the ledger up to here.
    invariant shown(@notices, garage) == lines[..position]

    posting = Posting { garage, position, line: lines[position], journal_size }
    @notices.push((now, :posted(posting)))
    @lines_shown[garage] += 1
  }
}

// Alerts the operator once when a gate is overdue, and once when it has caught up. That doesn't
// depend on anything waiting for it, since the stays may all be stuck behind the gate itself.
// `node` is the gate's reconciler, and `at` is its position in the layout.
pub fn Operator.check(edit self, now: Time, gate: GateId, at: Size, node: Reconciler) {
  if @overdue.has(gate) {
    if not node.is_up_to_date(gate, now) { return }
    @overdue.swap_remove(gate)
    @notices.push((now, :caught_up(gate)))
  } else if node.is_overdue(gate, @uptimes[at], now) {
    holdup = node.garages[gate.garage].holdup(gate.lane)
    @overdue.add(gate)
    @notices.push((now, :overdue(gate, holdup)))
  }
}
