import ./helpers { ladder, pool_of, shape }
import ./pool { Resident, graft_pool }

test "the shy crab asks for the shell at the end of the longest chain" {
  quest = Quest.build(ladder()) else panic("the ladder has a chain")
  expect quest.owner == 2 and quest.wanted().shape == shape("1 heavy slit")
  expect quest.longest_chain() == 4
  expect quest.pool.offer(quest.answer.open().first).movers() == [0, 1, 2, 3]
}

test "a shorter chain does the task too, and an idle drop doesn't" {
  quest = Quest.build(ladder()) else panic("the ladder has a chain")
  expect quest.is_done_by(Attempt(quest.pool, Plan { first: shape("2 light oval") }))
  expect not quest.is_done_by(Attempt(quest.pool, Plan { first: shape("9 light slit") }))
}

test "dropping a copy of the wanted shell doesn't tempt the shy crab" {
  quest = Quest.build(ladder()) else panic("the ladder has a chain")
  expect quest.pool.offer(shape("1 heavy slit")).move_count() == 0
}

test "a shell that a higher crab would snatch isn't asked for" {
  pool = pool_of([("8 heavy round", "6 medium round"), ("5 medium round", "5 medium slit")])
  expect Quest.build(pool)?.owner == 1
}

test "between chains of one length, the one with fewer answers is asked for" {
  pool = pool_of([("8 heavy round", "6 light slit"), ("2 light oval", "2 light slit")])
  quest = Quest.build(pool) else panic("both crabs can be moved")
  expect quest.owner == 1 and quest.answer.open() == Plan { first: shape("2 light oval") }
}

test "there's no task in a pool where every crab is perfectly housed" {
  expect Quest.build(pool_of([("5 light oval", "5 light oval")])) is none
  expect Quest.build(pool_of([])) is none
}

test "there's a task whenever a drop frees a shell, and no drop beats its chain" (
  a: Resident,
  b: Resident,
  c: Resident,
  dropped: Shape,
) {
  pool = Pool([a, b, c])
  chain = pool.offer(dropped)
  if chain.leftover() == chain.dropped() { return }
  quest = Quest.build(pool) else panic("a task was missed")
  expect quest.longest_chain() > chain.move_count()
  tried = Attempt(quest.pool, Plan { first: dropped })
  if quest.is_done_by(tried) { expect tried.move_count() <= quest.longest_chain() }
}

pub fn graft_quest(quest: Quest, twin: Quest) -> Quest {
  Quest {
    ..quest,
    pool: graft_pool(quest.pool, twin.pool),
    answer: Secret(twin.answer.open()),
    answer_count: Secret(twin.answer_count.open()),
  }
}
