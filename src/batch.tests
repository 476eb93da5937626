import ./samples { seen }

test "an amended passage takes the struck one's place, and can be struck in its turn" {
  (a, b, c) = (seen(:exit, 5, "A"), seen(:exit, 5, "B"), seen(:exit, 5, "C"))
  var batch = Batch()
  for passage in [a, b, c] { batch.push(passage) }

  amended = Passage { ..b, plate: "Z", source: :amended }
  batch.strike(b.key(), "Z")
  expect batch.places == [a, amended, c]
  expect batch.knows(amended.key()) and not batch.knows(b.key())

  batch.strike(amended.key(), none)
  expect batch.places == [a, none, c] and not batch.knows(amended.key())
}
