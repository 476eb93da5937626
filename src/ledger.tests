import ./passage { Direction }
import ./samples { seen }

fn ledger_of(passages: [Passage]) -> Ledger {
  var ledger = Ledger()
  for passage in passages { ledger.file(passage) }
  ledger
}

test "each car is paired by itself" {
  ledger = ledger_of([seen(:entry, 1, "A"), seen(:entry, 2, "B"), seen(:exit, 3, "A")])
  expect ledger.lines == [Line { findings: [:stay(seen(:entry, 1, "A"), seen(:exit, 3, "A"))] }]
  expect ledger.parked() == [seen(:entry, 2, "B")]
}

test "a late exit corrects an unmatched entry, whose line stays as it was" {
  ledger = ledger_of([seen(:entry, 10), seen(:entry, 30), seen(:exit, 20)])
  expect ledger.lines == [
    Line { findings: [:no_exit(seen(:entry, 10))] },
    Line {
      findings: [:stay(seen(:entry, 10), seen(:exit, 20))],
      corrects: Reference { line: 0, finding: :no_exit(seen(:entry, 10)) },
    },
  ]
}

test "a correction can be corrected in its turn" {
  ledger = ledger_of([seen(:entry, 10), seen(:exit, 40), seen(:exit, 20), seen(:entry, 30)])
  expect ledger.lines.map(line => line.corrects?.line) == [none, 0, 1]
  expect ledger.standing == Map.of_pairs([
    (Finding.stay(seen(:entry, 10), seen(:exit, 20)), 1),
    (Finding.stay(seen(:entry, 30), seen(:exit, 40)), 2),
  ])
}

// With so few seconds and plates, ties and repeats are common.
type Second = Int where 0 <= it <= 5

fn passages_of(events: [(Direction, Second, Bool)]) -> List<Passage> {
  events.map(((direction, time, is_a)) => seen(direction, time, if is_a { "A" } else { "B" }))
}

test "evidence in order needs no correction, and any order ends with the same findings" (
  events: List<(Direction, Second, Bool)>,
) {
  in_order = ledger_of(passages_of(events).sorted_by(passage => passage.rank()))
  expect in_order.lines.all(line => line.corrects is none)
  expect Set.of(ledger_of(passages_of(events)).standing.keys()) == Set.of(in_order.standing.keys())
}
