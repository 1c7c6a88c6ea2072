import ./deal { Deal, Level, PoolNumber }
import ./helpers { ladder, leftover_of, pool_of, shape, true_ideal }
import ./pool { Resident, graft_pool }

test "the shy crab asks for the shell at the end of the longest chain" {
  quest = Quest.build(ladder()) else panic("the ladder has a chain")
  expect quest.owner == 2 and quest.wanted().shape == shape("1 heavy slit")
  expect quest.most_moves() == 4
  expect quest.pool.offer(quest.answer.open().first).movers() == [0, 1, 2, 3]
}

test "a shorter chain does the task too, and an idle drop doesn't" {
  quest = Quest.build(ladder()) else panic("the ladder has a chain")
  expect quest.is_done_by(Attempt(quest.pool, Plan { first: shape("2 light oval") }))
  expect not quest.is_done_by(Attempt(quest.pool, Plan { first: shape("9 light slit") }))
}

test "dropping a copy of the wanted shell doesn't tempt the shy crab" {
  quest = Quest.build(ladder()) else panic("the ladder has a chain")
  expect quest.pool.offer(shape("1 heavy slit")).move_count() == 0
}

test "a shell that a higher crab would snatch isn't asked for" {
  pool = pool_of([("8 heavy round", "6 medium round"), ("5 medium round", "5 medium slit")])
  expect Quest.build(pool)?.owner == 1
}

test "between chains of one length, the one with fewer answers is asked for" {
  pool = pool_of([("8 heavy round", "6 light slit"), ("2 light oval", "2 light slit")])
  quest = Quest.build(pool) else panic("both crabs can be moved")
  expect quest.owner == 1 and quest.answer.open() == Plan { first: shape("2 light oval") }
}

test "there's no task in a pool where every crab is perfectly housed" {
  expect Quest.build(pool_of([("5 light oval", "5 light oval")])) is none
  expect Quest.build(pool_of([])) is none
}

test "there's a task whenever a drop frees a shell, and no drop beats its chain" (
  a: Resident,
  b: Resident,
  c: Resident,
  dropped: Shape,
) {
  pool = Pool([a, b, c])
  chain = pool.offer(dropped)
  if leftover_of(chain) == chain.dropped() { return }
  quest = Quest.build(pool) else panic("a task was missed")
  expect quest.most_moves() > chain.move_count()
  tried = Attempt(quest.pool, Plan { first: dropped })
  if quest.is_done_by(tried) { expect tried.move_count() <= quest.most_moves() }
}

// The owner's rank and shell, the moves for a star, and how many pairs work.
fn summary(quest: Quest?) -> (Size, Text, Int, Size)? {
  quest.map(set => {
    (set.owner, set.wanted().shape.label(), set.most_moves(), set.answer_count.open())
  })
}

test "a task of two drops is for a shell that no single drop could bring" {
  first = Quest.build(Deal(:shallows, 1).pool, drop_count: 2) else panic("it has such a shell")
  expect (first.owner, first.wanted().shape.label(), first.most_moves()) == (0, "2 heavy slit", 7)
  reef = Quest.build(Deal(:reef, 7).pool, drop_count: 2) else panic("it has such a shell")
  expect (reef.owner, reef.wanted().shape.label(), reef.most_moves()) == (0, "4 light oval", 14)

  // Here one drop could bring any of them.
  expect Quest.build(Deal(:shallows, 2).pool, drop_count: 2) is none
}

test "a tie between two such shells goes to the fewest pairs, and then to the higher rank" {
  nine = Deal(:shallows, 9).pool
  expect summary(for_shell_of(nine, 0, 2)).map(each => (each.2, each.3)) == some((7, 35))
  expect summary(Quest.build(nine, drop_count: 2)) == some((2, "4 heavy round", 7, 20))

  tied = Deal(:shallows, 2076).pool
  for owner in [1, 2] {
    expect summary(for_shell_of(tied, owner, 2)).map(each => (each.2, each.3)) == some((8, 151))
  }

  expect Quest.build(tied, drop_count: 2)?.owner == 1
}

// Pip's pick after a storm, as README.md gives it, on bare numbers. This shares nothing with the
// code but the shapes' fields. A shell is known by the rank of the crab that was dealt it, and any
// other by -1.
data Model { ideals: List<Shape>, homes: List<(Int, Shape)>, is_pip_home: Bool = false }

fn model_misfit(ideal: Shape, offered: Shape) -> Int {
  sizes = max(ideal.size, offered.size) - min(ideal.size, offered.size)
  weights = (Int(ideal.weight) - Int(offered.weight)).abs()
  openings = (Int(ideal.opening) - Int(offered.opening)).abs()
  if sizes > 2 { 1000 } else { sizes + weights + openings }
}

// Returns the number of moves.
fn Model.drop(edit self, dropped: Shape, wanted: Int) -> Int {
  var vacant = (-1, dropped), rank = 0, moves = 0
  loop {
    if rank == @ideals.size {
      if vacant.0 != wanted { return moves }
      @is_pip_home = true
      vacant = (-1, Shape { size: 1, weight: :light, opening: :round })
    } else if model_misfit(@ideals[rank], vacant.1) < model_misfit(@ideals[rank], @homes[rank].1) {
      vacant = replace(edit @homes[rank], vacant)
    } else {
      rank += 1
      continue
    }

    rank = 0
    moves += 1
  }
}

fn model_pick(dealt: Model) -> (Size, Text, Int, Size)? {
  var candidates = List<(Size, Text, Int, Size)>()
  for owner in 0..dealt.ideals.size {
    var is_easy = false, totals = List<Int>()
    for first in all_shapes {
      for second in all_shapes {
        var model = copy dealt
        moves = model.drop(first, owner)
        if model.is_pip_home { is_easy = true }
        total = moves + model.drop(second, owner)
        if model.is_pip_home { totals.push(total) }
      }
    }

    most = totals.max() else continue
    if not is_easy {
      candidates.push((owner, dealt.homes[owner].1.label(), most, totals.size))
    }
  }

  candidates.sorted_by(each => (-each.2, each.3, each.0)).first()
}

test "the task of two drops is the one that a plain model picks" (
  level: Level,
  number: PoolNumber,
) {
  set_time_limit(120s)
  pool = Deal(level, number).pool
  model = Model {
    ideals: List.filled_by(level.crab_count, rank => true_ideal(pool, rank)),
    homes: List.filled_by(level.crab_count, rank => (Int(rank), pool.crabs[rank].home.shape)),
  }

  expect summary(Quest.build(pool, drop_count: 2)) == model_pick(model)
}

pub fn graft_quest(quest: Quest, twin: Quest) -> Quest {
  Quest {
    ..quest,
    pool: graft_pool(quest.pool, twin.pool),
    answer: Secret(twin.answer.open()),
    answer_count: Secret(twin.answer_count.open()),
  }
}

// This is Pip's panel, a clause at a time. If its words change, this has to say the same.
fn obeys_the_panel(quest: Quest, dropped: Shape) -> Bool {
  chain = quest.pool.offer(dropped)
  has_owner_left = chain.movers().has(quest.owner)
  is_left_to_her = chain.vacancies.any(vacancy => {
    others = vacancy.crabs[..quest.pool.shy_rank()]
    vacancy.shell == quest.wanted() and not others.any(crab => crab.prefers(vacancy.shell))
  })

  has_owner_left and is_left_to_her
}

test "a drop wins just when it does what Pip's panel says" (
  level: Level,
  number: PoolNumber,
  studied: Shape?,
) {
  dealt = Deal(level, number).pool
  pool = if studied is some(first) { dealt.offer(first).after } else { dealt }
  quest = Quest.build(pool) else return
  for first in all_shapes {
    expect quest.is_done_by(Attempt(quest.pool, Plan { first })) == obeys_the_panel(quest, first)
  }
}
