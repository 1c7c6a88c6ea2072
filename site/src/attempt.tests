import ./helpers { homes, ladder, shape }
import ./pool { graft_chain }

test "the second drop lands in the pool that the first left, and both chains count" {
  plan = Plan { first: shape("7 heavy round"), second: shape("8 heavy round") }
  attempt = Attempt(ladder(), plan)
  expect attempt.chains().map(chain => chain.movers()) == [[0, 1, 2], [0]]
  expect attempt.move_count() == 4 and attempt.plan() == plan
  expect homes(attempt.after())
    == ["8 heavy round", "6 medium round", "3 light oval", "1 light round"]
  expect plan.label() == "7 heavy round and then 8 heavy round"
}

test "a plan of one shell makes one chain" {
  attempt = Attempt(ladder(), Plan { first: shape("2 light oval") })
  expect attempt.chains().map(chain => chain.movers()) == [[2]] and attempt.move_count() == 1
  expect attempt.plan().label() == "2 light oval"
}

pub fn graft_attempt(attempt: Attempt, twin: Attempt) -> Attempt {
  Attempt {
    ..attempt,
    first: graft_chain(attempt.first, twin.first),
    second: attempt.second.map(
      chain => graft_chain(chain, twin.second else panic("its twin has one drop"))
    ),
  }
}
