// An attendant's word that a recorded event was wrong. A void strikes it out, and an amendment also
// adds it under another plate.
import ./clock { Time }
import ./passage { Direction, EventKey, GateId, Passage, rank_of }

// `edit` is a keyword, so a variable or field that holds one is named `change`. Nothing else is.
pub data Edit {
  // The event that it names, at whichever gate of the garage.
  plate: Text,
  direction: Direction,
  event_time: Time,

  new_plate: Text?,  // none for a void

  // When and where it was made.
  time: Time,
  gate: GateId,
  order: Size,  // in the script. Edits that are otherwise alike share it, and so are equal.
} where event_time <= time and new_plate != plate

pub fn Edit.target(self) -> EventKey {
  claim every passage: Passage {
    (passage.key() == result)
      == (passage.plate == @plate
        and passage.direction == @direction
        and passage.time == @event_time)
  }

  EventKey { plate: @plate, rank: rank_of(@direction, @event_time) }
}

// The event that an amendment adds.
pub fn Edit.replacement(self) -> EventKey? {
  claim result?.plate == @new_plate
  claim if result is some(event) { event.rank == @target().rank }

  EventKey { ..@target(), plate: try @new_plate }
}

// The order in which a garage's edits take their turns.
pub fn goes_before(a: Frozen<Edit>, b: Frozen<Edit>) -> Bool {
  (a.time, a.gate.lane, a.order) < (b.time, b.gate.lane, b.order)
}
