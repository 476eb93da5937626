// Values that several modules' tests use.
import ./clock { Time }
import ./passage { Direction, GateId, Passage }
import ./protocol { Report, Watermark }

pub fn seen(direction: Direction, time: Time, plate: Str = "CAR", lane: Size = 0) -> Passage {
  Passage { plate, direction, time, gate: GateId { garage: 0, lane }, source: :camera }
}

pub fn watermark(lane: Size, until: Time, count: Size) -> Report {
  :watermark(GateId { garage: 0, lane }, Watermark { until, count })
}
