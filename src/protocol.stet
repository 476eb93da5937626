// The messages between a gate and its reconciler. Any of them may be lost, delayed or repeated.
//
// There are no acknowledgments. A gate keeps sending its watermark, and the reconciler answers by
// asking for whatever that covers and it doesn't have. That one exchange repairs both a lost
// message and a crash at either end.
import ./clock { Time }
import ./passage { GateId, Passage }

// A gate's claim that everything before `until` is among the first `count` events in its log.
pub data Watermark { until: Time, count: Size }

// From a gate to its reconciler. An event's number is its position in the gate's log.
pub type Report = event(number: Size, passage: Passage) | watermark(gate: GateId, mark: Watermark)

// From a reconciler to a gate: send these events again.
pub data Request { gate: GateId, numbers: List<Size> }

pub fn Report.sender(self) -> GateId {
  match self {
    :event(_, passage) => passage.gate
    :watermark(gate, _) => gate
  }
}
