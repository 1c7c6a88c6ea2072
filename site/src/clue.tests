import ./deal { Deal, Level, PoolNumber }
import ./helpers { ladder, shape, true_ideal }

test "a crab gives a clue for every vacancy but the one that it left" {
  chain = ladder().offer(shape("8 heavy round"))
  expect gather([chain], 1).map(clue => (clue.home.label(), clue.offered.label(), clue.reaction))
    == [
      ("3 light oval", "8 heavy round", :stays_away),
      ("3 light oval", "6 medium round", :wants),
      ("6 medium round", "1 heavy slit", :stays_away),
    ]
}

test "before any drop, all that's known is that a crab fits its home" {
  expect suspects(shape("5 light oval"), []).size == 5 * 9
  expect suspects(shape("1 light oval"), []).size == 3 * 9
}

test "clues narrow the suspects down" {
  home = shape("5 medium oval")
  stayed = Clue { home, offered: shape("8 medium oval"), reaction: :stays_away }
  grumbled = Clue { home, offered: shape("5 heavy oval"), reaction: :declines(:too_heavy) }
  wanted = Clue { home, offered: shape("4 medium slit"), reaction: :wants }
  expect suspects(home, [stayed]).size == 3 * 9
  expect suspects(home, [stayed, grumbled]).size == 3 * 2 * 3
  expect suspects(home, [stayed, grumbled, wanted]).map(ideal => ideal.label())
    == ["3 light slit", "3 medium slit", "4 light slit", "4 medium slit"]
}

test "the truth is never ruled out" (level: Level, number: PoolNumber, drops: List<Shape>) {
  var pool = Deal(level, number).pool, chains = List<Chain>()
  for dropped in drops {
    chain = pool.offer(dropped)
    pool = chain.after
    chains.push(chain)
  }

  for rank in 0..pool.shy_rank() {
    ideal = true_ideal(pool, rank)
    expect suspects(pool.crabs[rank].home.shape, gather(chains, rank)).has(ideal)
  }
}
