import ./samples { seen }

const id = GateId { garage: 0, lane: 0 }

test "a watermark names its own gate" (own: GateId) {
  expect Gate.start(own, []).watermark(30).sender() == own
}

test "a restarted gate goes on numbering, and can send its old records again" {
  var gate = Gate.start(id, [])
  expect gate.record(:passage(seen(:entry, 10))) == :record(0, :passage(seen(:entry, 10)))

  gate = Gate.start(id, gate.log)
  expect gate.record(:passage(seen(:exit, 20))) == :record(1, :passage(seen(:exit, 20)))
  expect gate.watermark(30) == :watermark(id, Watermark { until: 30, count: 2 })
  expect gate.resend([0]) == [:record(0, :passage(seen(:entry, 10)))]
}
