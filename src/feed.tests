test "a watermark counts only once the records that it covers have arrived" {
  var feed = Feed()
  mark = Watermark { until: 100, count: 3 }
  expect feed.add_watermark(mark) and feed.add_record(1)
  expect feed.missing(mark) == [0, 2]
  expect feed.add_record(2) and feed.complete_until == 0
  expect feed.add_record(0) and feed.complete_until == 100
}

test "an older watermark completes while a newer one is still pending" {
  var feed = Feed()
  expect feed.add_watermark(Watermark { until: 100, count: 1 })
  expect feed.add_watermark(Watermark { until: 200, count: 2 })
  expect feed.add_record(0) and feed.complete_until == 100
}

test "repeats and stale watermarks change nothing" {
  var feed = Feed()
  expect feed.add_record(0) and not feed.add_record(0)
  expect feed.add_record(5) and not feed.add_record(5)
  expect feed.add_watermark(Watermark { until: 100, count: 1 })
  expect not feed.add_watermark(Watermark { until: 50, count: 0 })
  expect feed.complete_until == 100
}
