import ./pairing { Finding }
import ./passage { Direction }
import ./protocol { Record }
import ./samples { edit_of, seen, watermark }

const entry = seen(:entry, 10, lane: 0)
const exit = seen(:exit, 50, lane: 1)

// Three gates. A car has come in by the first and left by the second.
fn garage_after(reports: [Report]) -> Garage {
  var garage = Garage(3)
  for report in [Report.record(0, :passage(entry)), :record(0, :passage(exit))] {
    _ = garage.receive(report)
  }

  for report in reports { _ = garage.receive(report) }
  garage
}

fn Garage.findings(self) -> List<Finding> { @ledger.lines.flat_map(line => line.findings) }

test "a silent gate keeps a stay waiting, though the car never used it" {
  var garage = garage_after([watermark(0, 99, 1), watermark(1, 99, 1)])
  expect garage.findings().is_empty()
  expect garage.receive(watermark(2, 99, 0))
  expect garage.findings() == [:stay(entry, exit)]
}

test "a watermark has to be past the exit, and not just at it" {
  var garage = garage_after([watermark(0, 99, 1), watermark(1, 99, 1), watermark(2, 50, 0)])
  expect garage.findings().is_empty()
  expect garage.receive(watermark(2, 51, 0))
  expect garage.findings() == [:stay(entry, exit)]
}

test "a stay waits for a record that a watermark has overtaken" {
  var garage = garage_after([watermark(0, 99, 1), watermark(1, 99, 1), watermark(2, 99, 1)])
  expect garage.findings().is_empty()

  earlier = seen(:exit, 30, lane: 2)
  expect garage.receive(:record(0, :passage(earlier)))
  expect garage.findings() == [:stay(entry, earlier), :no_entry(exit)]
  expect garage.ledger.lines.all(line => line.corrects is none)
}

test "an event from behind the watermarks corrects a final stay, once" {
  var garage = garage_after([watermark(0, 99, 1), watermark(1, 99, 1), watermark(2, 99, 0)])
  slip = Report.record(0, :passage(seen(:exit, 30, lane: 2)))
  expect garage.receive(slip) and not garage.receive(slip)
  expect garage.ledger.lines.map(line => line.corrects?.line) == [none, 0]
  expect garage.ledger.lines[0].findings == [:stay(entry, exit)]
}

test "a holdup tells a silent gate from one whose records are missing" {
  garage = garage_after([watermark(0, 99, 1), watermark(1, 20, 1), watermark(2, 99, 2)])
  expect garage.holdup(0) == Holdup { held: 0, last_watermark: 99, missing: 0 }
  expect garage.holdup(1) == Holdup { held: 1, last_watermark: 20, missing: 0 }
  expect garage.holdup(2) == Holdup { held: 2, last_watermark: 99, missing: 2 }
}

test "a holdup gives the newest watermark that lacks records, in whichever order they came" {
  (older, newer) = (watermark(2, 60, 1), watermark(2, 90, 3))
  garage = garage_after(each([older, newer], [newer, older]))
  expect garage.holdup(2) == Holdup { held: 2, last_watermark: 90, missing: 3 }
}

test "a gate holds up an event from the very second of its watermark" {
  expect garage_after([watermark(2, 50, 0)]).holdup(2).held == 1
  expect garage_after([watermark(2, 51, 0)]).holdup(2).held == 0
}

test "a watermark that lacks records is no excuse once a newer one is complete" {
  garage = garage_after([watermark(2, 20, 2), watermark(2, 30, 0)])
  expect garage.holdup(2) == Holdup { held: 1, last_watermark: 30, missing: 0 }
}

test "an edit waits until every gate is past its own time, and takes effect once" {
  void = Record.edit(edit_of(exit, 70))
  var garage = garage_after([
    :record(1, void),
    :record(2, void),
    watermark(0, 99, 1),
    watermark(1, 99, 3),
    watermark(2, 70, 0),
  ])
  expect garage.ledger.lines.size == 1 and garage.holdup(2).held == 1 and garage.holdup(1).held == 0

  expect garage.receive(watermark(2, 71, 0)) and garage.receive(:record(3, void))
  expect garage.ledger.lines.map(line => line.ruling?.verdict) == [none, :applied, none]
  expect garage.ledger.parked() == [entry] and garage.waiting_edits.is_empty()
}

test "an edit goes before a late event that arrives as it becomes final" {
  slip = seen(:exit, 30, lane: 2)
  var garage = garage_after([
    watermark(0, 99, 1),
    watermark(1, 99, 1),
    watermark(2, 60, 0),
    watermark(2, 99, 2),
    :record(1, :edit(edit_of(slip, 70))),
  ])
  expect garage.receive(:record(0, :passage(slip)))
  expect garage.ledger.lines.map(line => line.ruling?.verdict) == [none, :applied]
}

test "an amendment changes nothing if the new plate's event is waiting" {
  misread = Passage { ..exit, plate: "CAB" }
  garage = garage_after([
    :record(1, :passage(misread)),
    :record(2, :edit(edit_of(misread, 70, to: "CAR"))),
    watermark(0, 99, 1),
    watermark(1, 99, 3),
    watermark(2, 99, 0),
  ])
  expect garage.ledger.lines[0].ruling?.verdict == :already_there
  expect Set.of(garage.findings()) == Set.of([Finding.stay(entry, exit), :no_entry(misread)])
}

// With so few plates and seconds, two cars often have the same event.
type Plate = a | b | c
type Second = Int where 0 <= it <= 1

test "amendments never change how many events a garage holds, waiting or final" (
  events: List<(Direction, Second, Plate)>,
  amendments: List<(Direction, Second, Plate, Plate)>,
  are_final: Bool,
) {
  var garage = Garage(1), log = List<Record>()
  for (direction, time, plate) in events { log.push(:passage(seen(direction, time, plate.name))) }
  for turn, (direction, time, plate, to) in amendments {
    if to != plate {
      log.push(:edit(edit_of(seen(direction, time, plate.name), 10 + turn, to.name)))
    }
  }

  for number, record in log { _ = garage.receive(:record(number, record)) }

  // The amendments take effect one at a time, and the first may find its event still waiting.
  for until in (if are_final { 10 } else { 11 })..=10 + amendments.size {
    _ = garage.receive(watermark(0, until, log.size))
    filed = garage.ledger.histories.values().sum(history => history.passages.size)
    expect filed + garage.waiting.size == Set.of(events).size
  }
}
