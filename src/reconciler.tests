import ./passage { Direction, GateId, Passage }
import ./samples { edit_of, seen, watermark }

fn node_from(journal: [Report]) -> Reconciler { Reconciler.start(Map.of_pairs([(0, 2)]), journal) }

test "a watermark is answered with a request for what's missing" {
  var node = node_from([])
  request = Request { gate: GateId { garage: 0, lane: 1 }, numbers: [0, 2] }
  expect node.receive(:record(1, :passage(seen(:entry, 5, lane: 1))))
    == Response { must_save: true }
  expect node.receive(watermark(1, 60, 3)) == Response { must_save: true, request }
  expect node.receive(watermark(1, 60, 3)) == Response { must_save: false, request }
  expect node.receive(watermark(0, 60, 0)) == Response { must_save: true }
}

test "a report changes its own garage, and no other" {
  var node = Reconciler.start(Map.of_pairs([(0, 1), (4, 2)]), [])
  exit = Passage { ..seen(:exit, 5), gate: GateId { garage: 4, lane: 1 } }
  expect node.receive(:record(0, :passage(exit))).must_save
  expect node.garages[4].waiting.unordered() == [exit] and node.garages[4].feeds.size == 2
  expect node.garages[0].waiting.is_empty() and not node.garages[0].feeds[0].has(0)
}

type Lane = Int where 0 <= it <= 1
type Small = Int where 0 <= it <= 5

type Step =
  | passage(Lane, Small, Direction, Small, Bool)
  | edit(Lane, Small, Direction, Small, Bool)
  | watermark(Lane, Small, Small)
  | crash

test "a node that crashes keeps the same ledger as one that never does" (steps: List<Step>) {
  var steady = node_from([]), crashing = node_from([]), journal = List<Report>()
  for step in steps {
    report: Report = match step {
      :passage(lane, number, direction, time, is_a) =>
        :record(number, :passage(seen(direction, time, if is_a { "A" } else { "B" }, lane)))
      :edit(lane, number, direction, time, is_void) => {
        change = edit_of(seen(direction, time, "A", lane), time, if is_void { none } else { "B" })
        :record(number, :edit(change))
      }
      :watermark(lane, until, count) => watermark(lane, until, count)
      :crash => {
        crashing = node_from(journal)
        continue
      }
    }

    response = crashing.receive(report)
    if response.must_save { journal.push(report) }
    expect response == steady.receive(report)
    (after, before) = (crashing.garages[0], steady.garages[0])
    expect after.ledger.lines == before.ledger.lines
    expect after.waiting.unordered() == before.waiting.unordered()
    expect after.holdup(0) == before.holdup(0) and after.holdup(1) == before.holdup(1)
  }
}

test "a gate is overdue after ten minutes, but not for the time that its reconciler was down" {
  gate = GateId { garage: 0, lane: 0 }
  node = node_from([watermark(0, 100, 0)])
  var uptime = Uptime()
  expect not node.is_overdue(gate, uptime, 699) and node.is_overdue(gate, uptime, 700)

  uptime.crash(300)
  uptime.restart(5000)
  expect not node.is_overdue(gate, uptime, 5399) and node.is_overdue(gate, uptime, 5400)
}
