// What's due to happen in a simulation, in order of time, and then in the order it was added.
import ./clock { Time }

data Appointment<T> { time: Time, order: Int, item: T }

pub type Agenda<T> { appointments: Heap<Appointment<T>>, added: Int = 0 }

pub fn Agenda.new<T>() -> Agenda<T> { Agenda { appointments: Heap() } }

fn is_sooner<T>(a: Appointment<T>, b: Appointment<T>) -> Bool {
  (a.time, a.order) < (b.time, b.order)
}

pub fn Agenda.add(edit self, time: Time, take item: T) {
  @appointments.push(Appointment { time, order: @added, item }, is_sooner)
  @added += 1
}

// Removes the next item, unless it's due after `end`.
pub fn Agenda.next(edit self, end: Time) -> (Time, T)? {
  if (try @appointments.peek()).time > end { return none }
  Appointment { time, item, .. } = try @appointments.pop(is_sooner)
  (time, item)
}

test "ties keep their order, and later items stay" {
  var agenda = Agenda.new<Int>(), items = List<Int>()
  for item, time in [5, 9, 5, 1, 5] { agenda.add(time, item) }
  while agenda.next(end: 5) is some((_, item)) { items.push(item) }
  expect items == [3, 0, 2, 4]
}
