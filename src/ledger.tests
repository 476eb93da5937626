import ./passage { Direction }
import ./samples { edit_of, seen }

fn ledger_of(passages: [Passage]) -> Ledger {
  var ledger = Ledger()
  for passage in passages { ledger.file(passage) }
  ledger
}

test "each car is paired by itself" {
  ledger = ledger_of([seen(:entry, 1, "A"), seen(:entry, 2, "B"), seen(:exit, 3, "A")])
  expect ledger.lines == [Line { findings: [:stay(seen(:entry, 1, "A"), seen(:exit, 3, "A"))] }]
  expect ledger.parked() == [seen(:entry, 2, "B")]
}

test "a late exit corrects an unmatched entry, whose line stays as it was" {
  ledger = ledger_of([seen(:entry, 10), seen(:entry, 30), seen(:exit, 20)])
  expect ledger.lines == [
    Line { findings: [:no_exit(seen(:entry, 10))] },
    Line {
      findings: [:stay(seen(:entry, 10), seen(:exit, 20))],
      corrects: Reference { line: 0, finding: :no_exit(seen(:entry, 10)) },
    },
  ]
}

test "a correction can be corrected in its turn" {
  ledger = ledger_of([seen(:entry, 10), seen(:exit, 40), seen(:exit, 20), seen(:entry, 30)])
  expect ledger.lines.map(line => line.corrects?.line) == [none, 0, 1]
  expect ledger.standing == Map.of_pairs([
    (Finding.stay(seen(:entry, 10), seen(:exit, 20)), 1),
    (Finding.stay(seen(:entry, 30), seen(:exit, 40)), 2),
  ])
}

// With so few seconds and plates, ties and repeats are common.
type Second = Int where 0 <= it <= 5

fn passages_of(events: [(Direction, Second, Bool)]) -> List<Passage> {
  events.map(((direction, time, is_a)) => seen(direction, time, if is_a { "A" } else { "B" }))
}

test "evidence in order needs no correction, and any order ends with the same findings" (
  events: List<(Direction, Second, Bool)>,
) {
  in_order = ledger_of(passages_of(events).sorted_by(passage => passage.rank()))
  expect in_order.lines.all(line => line.corrects is none)
  expect Set.of(ledger_of(passages_of(events)).standing.keys()) == Set.of(in_order.standing.keys())
}

// Voids a filed passage, and returns the one that was struck.
fn Ledger.void(edit self, passage: Passage, time: Size) -> Passage {
  @add_ruling(Ruling { change: edit_of(passage, time), verdict: :applied })
  @strike(passage.key())
}

test "voiding a double read corrects two lines, and the last gives the new finding" {
  (first, second, exit) = (seen(:entry, 10), seen(:entry, 12), seen(:exit, 30))
  var ledger = ledger_of([first, second, exit])
  expect ledger.void(second, 40) == second
  expect ledger.lines[2..] == [
    Line { findings: [], ruling: Ruling { change: edit_of(second, 40), verdict: :applied } },
    Line { findings: [], corrects: Reference { line: 0, finding: :no_exit(first) } },
    Line {
      findings: [:stay(first, exit)],
      corrects: Reference { line: 1, finding: :stay(second, exit) },
    },
  ]
}

test "an edit of an event that isn't filed gets its own line, and no more" (verdict: Verdict) {
  change = edit_of(seen(:entry, 10), 40)
  var ledger = ledger_of([seen(:exit, 10)])
  ledger.add_ruling(Ruling { change, verdict })
  expect ledger.lines[1..] == [Line { findings: [], ruling: Ruling { change, verdict } }]
}

test "a void leaves the findings that there would be without its event" (
  events: List<(Direction, Second, Bool)>,
) {
  passages = passages_of(events)
  for wrong in passages {
    var ledger = ledger_of(passages)
    expect ledger.void(wrong, 9) == wrong
    without = ledger_of(passages.filter(passage => passage != wrong))
    expect Set.of(ledger.standing.keys()) == Set.of(without.standing.keys())
    expect Set.of(ledger.parked()) == Set.of(without.parked())
  }
}
