import ./helpers { ladder, notes_of, open_crabs, open_pool, shape }
import ./pool { Resident }

fn expect_same(foretold: Chain?, expected: Chain?) {
  (some(a), some(b)) = (foretold, expected) else panic("there's no forecast")
  expect a.vacancies.map(each => (open_crabs(each.crabs), each.shell, each.taker))
    == b.vacancies.map(each => (open_crabs(each.crabs), each.shell, each.taker))
  expect open_pool(a.after) == open_pool(b.after)
}

test "right notes foretell the real chain" {
  notes = notes_of(["8 heavy round", "5 medium round", "2 light oval"])
  dropped = shape("8 heavy round")
  expect_same(forecast(ladder(), notes, dropped), ladder().offer(dropped))
}

test "wrong notes foretell the wrong chain" {
  notes = notes_of(["8 heavy round", "1 light oval", "2 light oval"])
  expect forecast(ladder(), notes, shape("8 heavy round"))?.movers() == some([0])
}

test "there's no forecast until every note is full" {
  var notes = notes_of(["8 heavy round", "5 medium round"])
  expect forecast(ladder(), notes, shape("8 heavy round")) is none
  notes.push(Note { size: 2, weight: :light })
  expect forecast(ladder(), notes, shape("8 heavy round")) is none
}

test "a forecast gives nothing away about real tastes" (a: Resident, b: Resident, dropped: Shape) {
  notes = notes_of(["4 heavy round", "6 light oval"])
  other_tastes = Pool([Resident { ..a, ideal: b.home }, Resident { ..b, ideal: dropped }])
  expect_same(forecast(Pool([a, b]), notes, dropped), forecast(other_tastes, notes, dropped))
}
