// The passages that become final together, oldest first. The edits that become final with them go
// first, and so can still strike or amend them here.
import ./passage { EventKey, Passage }

pub type Batch {
  pub readonly places: List<Passage?> = [],  // none where one was struck out
  pub readonly place_of: Map<EventKey, Size> = Map(),
}

pub fn Batch.new() -> Batch { Batch {} }

pub spec fn Batch.has(self, passage: Passage) -> Bool { @places.has(passage) }

pub fn Batch.knows(self, event: EventKey) -> Bool { @place_of.has(event) }

pub fn Batch.push(edit self, take passage: Passage) {
  @place_of[passage.key()] = @places.size
  @places.push(passage)
}

// Strikes an event out. If there's a new plate, the amended event takes its place.
pub fn Batch.strike(edit self, event: EventKey, new_plate: Text?) {
  at = @place_of.swap_remove(event) else panic("only a known event is struck")
  struck = @places[at].take() else panic("a known event is in its place")
  plate = new_plate else return
  amended = struck.amended_to(plate)
  @place_of[amended.key()] = at
  @places[at] = amended
}
