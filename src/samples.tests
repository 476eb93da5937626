// Values that several modules' tests use.
import ./clock { Time }
import ./edits { Edit }
import ./passage { Direction, GateId, Passage }
import ./protocol { Report, Watermark }

pub fn seen(direction: Direction, time: Time, plate: Str = "CAR", lane: Size = 0) -> Passage {
  Passage { plate, direction, time, gate: GateId { garage: 0, lane }, source: :camera }
}

pub fn watermark(lane: Size, until: Time, count: Size) -> Report {
  :watermark(GateId { garage: 0, lane }, Watermark { until, count })
}

// An edit of a passage, made at that passage's gate. It's a void unless there's a new plate.
pub fn edit_of(passage: Passage, time: Time, to: Text? = none) -> Frozen<Edit> {
  Frozen.of(Edit {
    plate: passage.plate,
    direction: passage.direction,
    event_time: passage.time,
    new_plate: to,
    time,
    gate: passage.gate,
    order: 0,
  })
}
