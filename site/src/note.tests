import ./helpers { ladder, notes_of, shape }
import ./pool { Resident }

test "right notes foretell the real chain" {
  notes = notes_of(["8 heavy round", "5 medium round", "2 light oval"])
  dropped = shape("8 heavy round")
  expect forecast(ladder(), notes, dropped) == ladder().offer(dropped)
}

test "wrong notes foretell the wrong chain" {
  notes = notes_of(["8 heavy round", "1 light oval", "2 light oval"])
  expect forecast(ladder(), notes, shape("8 heavy round"))?.movers() == some([0])
}

test "there's no forecast until every note is full" {
  var notes = notes_of(["8 heavy round", "5 medium round"])
  expect forecast(ladder(), notes, shape("8 heavy round")) is none
  notes.push(Note { size: 2, weight: :light })
  expect forecast(ladder(), notes, shape("8 heavy round")) is none
}

test "a forecast gives nothing away about real tastes" (a: Resident, b: Resident, dropped: Shape) {
  notes = notes_of(["4 heavy round", "6 light oval"])
  other_tastes = Pool([Resident { ..a, ideal: b.home }, Resident { ..b, ideal: dropped }])
  expect forecast(Pool([a, b]), notes, dropped) == forecast(other_tastes, notes, dropped)
}
