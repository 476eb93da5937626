// The passages that become final together, oldest first. The edits that become final with them go
// first, and so can still strike or amend them here.
import ./passage { EventKey, Passage }

pub type Batch {
  pub readonly places: List<Passage?> = [],  // none where one was struck out
  pub readonly place_of: Map<EventKey, Size> = Map(),
}
  claim every event, at in @place_of {
    at < @places.size and @places[at] is some(passage) and passage.key() == event
  }

  claim every at, place in @places {
    if place is some(passage) { @place_of.get(passage.key()) == at }
  }

  claim every i in 0..@places.size {
    every j in i + 1..@places.size {
      if @places[i] is some(first) and @places[j] is some(second) { first.rank() <= second.rank() }
    }
  }

pub fn Batch.new() -> Batch { Batch {} }

pub spec fn Batch.has(self, passage: Passage) -> Bool { @places.has(passage) }

pub spec fn Batch.size(self) -> Int { @places.count(place => place is not none) }

pub fn Batch.knows(self, event: EventKey) -> Bool {
  claim result == any passage: Passage { @has(passage) and passage.key() == event }

  @place_of.has(event)
}

pub fn Batch.push(edit self, take passage: Passage) {
  proved require not @knows(passage.key())
  proved require every other: Passage {
    if @has(other) { other.rank() <= passage.rank() }
  }

  claim every other: Passage {
    @has(other) == ((old self).has(other) or other == old passage)
  }

  claim every event: EventKey {
    @place_of.has(event) == ((old @place_of).has(event) or event == (old passage).key())
  }

  claim @size() == (old self).size() + 1

  @place_of[passage.key()] = @places.size
  @places.push(passage)
}

// Strikes an event out. If there's a new plate, the amended event takes its place.
pub fn Batch.strike(edit self, event: EventKey, new_plate: Text?) {
  proved require if new_plate is some(plate) { not @knows(EventKey { ..event, plate }) }
  claim every other: EventKey {
    @knows(other)
      == (other != event
        and ((old self).knows(other) or (other.rank == event.rank and new_plate == other.plate)))
  }

  claim every passage: Passage {
    if @has(passage) and not (old self).has(passage) {
      any struck: Passage { (old self).has(struck) and passage.comes_from(struck) }
    }
  }

  claim @size() == (old self).size() - if new_plate is none { 1 } else { 0 }

  at = @place_of.swap_remove(event) else panic("only a known event is struck")
  struck = @places[at].take() else panic("a known event is in its place")
  plate = new_plate else return
  amended = struck.amended_to(plate)
  @place_of[amended.key()] = at
  @places[at] = amended
}
