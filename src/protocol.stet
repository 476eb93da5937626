// The messages between a gate and its reconciler. Any of them may be lost, delayed or repeated.
//
// There are no acknowledgments. A gate keeps sending its watermark, and the reconciler answers by
// asking for whatever that covers and it doesn't have. That one exchange repairs both a lost
// message and a crash at either end.
import ./clock { Time }
import ./edits { Edit }
import ./passage { GateId, Passage }

// What a gate logs. Both kinds are numbered, sent and vouched for alike. A holdup's printed line
// counts both as "events", but in the code an event is only ever an entry or an exit.
pub type Record = passage(Passage) | edit(Frozen<Edit>)

pub fn Record.gate(self) -> GateId {
  match self {
    :passage(passage) => passage.gate
    :edit(change) => change.gate
  }
}

// The record as an attendant writes it down, while its gate can't take it.
pub fn Record.as_slip(self) -> Record {
  // It's the same event at the same gate, and an edit keeps even its own time.
  claim if self is :passage(seen) {
    result is :passage(slip)
      and slip.key() == seen.key()
      and slip.gate == seen.gate
      and slip.source == :handwritten
  } else {
    result == self
  }

  match self {
    :passage(passage) => :passage(Passage { ..passage, source: :handwritten })
    :edit(_) => self
  }
}

// A gate's claim that everything before `until` is among the first `count` records in its log.
pub data Watermark { until: Time, count: Size }

// From a gate to its reconciler. A record's number is its position in the gate's log.
pub type Report = record(number: Size, record: Record) | watermark(gate: GateId, mark: Watermark)

// From a reconciler to a gate: send these records again.
pub data Request { gate: GateId, numbers: List<Size> }

pub fn Report.sender(self) -> GateId {
  match self {
    :record(_, record) => record.gate()
    :watermark(gate, _) => gate
  }
}
