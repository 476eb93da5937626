// An event is one car going in or out, and a passage is one gate's account of it. A garage can get
// several passages for the same event, which have the same key.
import ./clock { Time }

// `lane` is the gate's position among the gates of its garage.
pub data GateId { garage: Size, lane: Size }

pub type Direction = entry | exit
pub type Source = camera | handwritten | amended

pub data Passage { plate: Text, direction: Direction, time: Time, gate: GateId, source: Source }

pub fn Passage.amended_to(self, plate: Str) -> Passage {
  Passage { ..self, plate, source: :amended }
}

// This is the given passage, or what amendments have made of it.
pub spec fn Passage.comes_from(self, given: Passage) -> Bool {
  self == given
    or (@source == :amended
      and @time == given.time
      and @direction == given.direction
      and @gate == given.gate)
}

// A passage's place in its car's history. In the same second, an exit comes before an entry. Two
// passages of one car with the same rank are the same event, reported twice.
pub fn Passage.rank(self) -> Int {
  claim result / 2 == @time
  claim (result % 2 == 1) == (@direction == :entry)

  rank_of(@direction, @time)
}

// The order in which a garage's passages are filed.
pub fn is_older(a: Passage, b: Passage) -> Bool { a.rank() < b.rank() }

pub fn rank_of(direction: Direction, time: Time) -> Int {
  2 * time + if direction == :entry { 1 } else { 0 }
}

// What all the passages for one event at a garage have in common.
pub data EventKey { plate: Text, rank: Int }

pub fn Passage.key(self) -> EventKey { EventKey { plate: @plate, rank: @rank() } }
