import ./samples { seen }

fn history_of(passages: [Passage]) -> History {
  var history = History()
  for passage in passages { _ = history.add(passage) }
  history
}

test "an exit pairs with the entry before it" {
  var history = history_of([seen(:entry, 10)])
  expect history.open_entry() == seen(:entry, 10)
  expect history.add(seen(:exit, 20))
    == Addition { withdrawn: none, added: [:stay(seen(:entry, 10), seen(:exit, 20))] }
  expect history.open_entry() is none
}

test "a second entry and a stray exit are unmatched" {
  var history = History()
  expect history.add(seen(:exit, 5)).added == [:no_entry(seen(:exit, 5))]
  expect history.add(seen(:entry, 10)).added.is_empty()
  expect history.add(seen(:entry, 20)).added == [:no_exit(seen(:entry, 10))]
}

test "an earlier exit shortens a stay, and leaves the later exit unmatched" {
  var history = history_of([seen(:entry, 10), seen(:exit, 30)])
  expect history.add(seen(:exit, 20)) == Addition {
    withdrawn: :stay(seen(:entry, 10), seen(:exit, 30)),
    added: [:stay(seen(:entry, 10), seen(:exit, 20)), :no_entry(seen(:exit, 30))],
  }
}

test "the same passage from another gate changes nothing" {
  var history = history_of([seen(:entry, 10), seen(:exit, 30)])
  expect history.add(seen(:exit, 30, lane: 1)) == Addition { withdrawn: none, added: [] }
  expect history.passages.size == 2
}

test "in the same second, a car leaves and then comes back" {
  var history = history_of([seen(:entry, 10), seen(:entry, 20)])
  expect history.add(seen(:exit, 20)).added == [:stay(seen(:entry, 10), seen(:exit, 20))]
  expect history.open_entry() == seen(:entry, 20)
}
