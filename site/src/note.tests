import ./helpers { ladder, notes_of, open_crabs, open_pool, shape }
import ./pool { Chain, Resident }

fn expect_same(foretold: Attempt?, expected: Attempt?) {
  (some(a), some(b)) = (foretold, expected) else panic("there's no forecast")
  expect a.drop_count() == b.drop_count()
  for index, chain in a.chains() { expect_same_chain(chain, b.chains()[index]) }
}

fn expect_same_chain(a: Chain, b: Chain) {
  expect a.vacancies.map(each => (open_crabs(each.crabs), each.shell, each.taker))
    == b.vacancies.map(each => (open_crabs(each.crabs), each.shell, each.taker))
  expect open_pool(a.after) == open_pool(b.after)
}

test "right notes foretell the real chain" {
  notes = notes_of(["8 heavy round", "5 medium round", "2 light oval"])
  plan = Plan { first: shape("8 heavy round"), second: each(none, some(shape("5 medium round"))) }
  expect_same(imagine_try(ladder(), notes, plan), Attempt(ladder(), plan))
}

test "wrong notes foretell the wrong chain" {
  notes = notes_of(["8 heavy round", "1 light oval", "2 light oval"])
  expect forecast(ladder(), notes, Plan { first: shape("8 heavy round") })?.next == some([0])
}

test "there's no forecast until every note is full" {
  var notes = notes_of(["8 heavy round", "5 medium round"])
  expect imagine_try(ladder(), notes, Plan { first: shape("8 heavy round") }) is none
  notes.push(Note { size: 2, weight: :light })
  expect imagine_try(ladder(), notes, Plan { first: shape("8 heavy round") }) is none
}

test "a forecast gives nothing away about real tastes" (a: Resident, b: Resident, plan: Plan) {
  notes = notes_of(["4 heavy round", "6 light oval"])
  other_tastes = Pool([Resident { ..a, ideal: b.home }, Resident { ..b, ideal: plan.first }])
  expect_same(imagine_try(Pool([a, b]), notes, plan), imagine_try(other_tastes, notes, plan))
}
