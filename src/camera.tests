import ./clock { Time }
import ./passage { Direction }
import ./samples { seen }

// The time of each double, and of the read that it repeats.
fn doubles(window: Window, passages: [Passage]) -> List<(Time, Time)> {
  var camera = Camera(window), found = List<(Time, Time)>()
  for passage in passages {
    if camera.screen(passage) is some(kept) { found.push((passage.time, kept.time)) }
  }

  found
}

test "the window includes both its ends, and a double starts none of its own" {
  direction = each(Direction.all)
  reads = [10, 10, 15, 16, 21, 22].map(time => seen(direction, time))
  expect doubles(5, reads) == [(10, 10), (15, 10), (21, 16)]
}

test "a window of 0 ignores nothing, even in the same second" {
  expect doubles(0, [seen(:entry, 10), seen(:entry, 10)]).is_empty()
}

test "only the last kept read of the same plate counts" {
  expect doubles(60, [seen(:entry, 10), seen(:exit, 10), seen(:entry, 11)]).is_empty()
  expect doubles(60, [seen(:entry, 10), seen(:entry, 11, "OTHER"), seen(:entry, 12)]) == [(12, 10)]
}

test "a slip isn't ignored, and neither starts a window nor ends one" {
  slip = Passage { ..seen(each(Direction.all), 11), source: :handwritten }
  expect doubles(5, [slip, slip, seen(:entry, 12)]).is_empty()
  expect doubles(5, [seen(:entry, 10), slip, seen(:entry, 12)]) == [(12, 10)]
}
