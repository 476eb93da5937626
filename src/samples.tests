// Values that several modules' tests use.
import ./clock { Time }
import ./passage { Direction, GateId, Passage }

pub fn seen(direction: Direction, time: Time, plate: Str = "CAR", lane: Size = 0) -> Passage {
  Passage { plate, direction, time, gate: GateId { garage: 0, lane }, source: :camera }
}
