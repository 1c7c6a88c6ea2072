import ./deal { Deal, Level, PoolNumber }
import ./game { Game }
import ./helpers { ladder, shape, true_ideal }
import ./pool { Pool }
import ./secret { Secret }

test "a crab gives a clue for every vacancy but the one that it left" {
  chain = ladder().offer(shape("8 heavy round"))
  expect gather([chain], 1).map(clue => (clue.home.label(), clue.offered.label(), clue.reaction))
    == [
      ("3 light oval", "8 heavy round", :stays_away),
      ("3 light oval", "6 medium round", :wants),
      ("6 medium round", "1 heavy slit", :stays_away),
    ]
}

test "before any drop, all that's known is that a crab fits its home" {
  expect suspects(shape("5 light oval"), []).size == 5 * 9
  expect suspects(shape("1 light oval"), []).size == 3 * 9
}

test "clues narrow the suspects down" {
  home = shape("5 medium oval")
  stayed = Clue { home, offered: shape("8 medium oval"), reaction: :stays_away }
  grumbled = Clue { home, offered: shape("5 heavy oval"), reaction: :declines(:too_heavy) }
  wanted = Clue { home, offered: shape("4 medium slit"), reaction: :wants }
  expect suspects(home, [stayed]).size == 3 * 9
  expect suspects(home, [stayed, grumbled]).size == 3 * 2 * 3
  expect suspects(home, [stayed, grumbled, wanted]).map(ideal => ideal.label())
    == ["3 light slit", "3 medium slit", "4 light slit", "4 medium slit"]
}

test "the truth is never ruled out" (level: Level, number: PoolNumber, drops: List<Shape>) {
  var pool = Deal(level, number).pool, chains = List<Chain>()
  for dropped in drops {
    chain = pool.offer(dropped)
    pool = chain.after
    chains.push(chain)
  }

  for rank in 0..pool.shy_rank() {
    ideal = true_ideal(pool, rank)
    expect suspects(pool.crabs[rank].home.shape, gather(chains, rank)).has(ideal)
  }
}

test "a home that a crab has left still rules sizes out" {
  moved = Clue { home: shape("7 heavy round"), offered: shape("5 light slit"), reaction: :wants }
  sizes = suspects(shape("5 light slit"), [moved]).map(ideal => Int(ideal.size))

  // A 3 or a 4 would have wanted the new shell too, but could never have lived in a 7.
  expect sizes.min() == 5 and sizes.max() == 7
}

// All that the player sees of a chain: each vacant shell, and what each crab did about it, apart
// from the crab that had just left it.
fn as_seen(chain: Chain) -> List<(Shell, List<Reaction?>)> {
  List.filled_by(chain.vacancies.size, step => {
    vacancy = chain.vacancies[step]
    reactions: List<Reaction?> = List.filled_by(vacancy.crabs.size, rank => {
      has_just_left = step > 0 and chain.vacancies[step - 1].crabs[rank].home == vacancy.shell
      if has_just_left { none } else { some(vacancy.crabs[rank].reaction(vacancy.shell)) }
    })

    (vacancy.shell, reactions)
  })
}

// Whether the game would have looked the same if this crab had had this ideal. It's found by
// playing each drop again, in the pool that it landed in, and uses no clues.
fn would_look_the_same(drops: [(Pool, Shape)], rank: Size, ideal: Shape) -> Bool {
  drops.all(((before, dropped)) => {
    twin = before.with_wish(rank, :ideal(Secret(ideal)))
    as_seen(twin.offer(dropped)) == as_seen(before.offer(dropped))
  })
}

type FewDrops = List<Shape> where it.size <= 5

test "an ideal is crossed out just when the game would have looked different with it" (
  level: Level,
  number: PoolNumber,
  study: FewDrops,
  tries: FewDrops,
  which: u8,
) {
  dealt = Deal(level, number)
  var game = Game(dealt, level.shell_count), drops = List<(Pool, Shape)>()
  for turn, dropped in study + tries {
    if turn == study.size { game.play(:call_shy_crab) }
    if game.chances_left() > 0 { drops.push((game.pool(), dropped)) }
    game.play(:drop(dropped))
  }

  rank = Int(which) % level.crab_count
  first_size = dealt.pool.crabs[rank].home.shape.size
  expect suspects(game.pool().crabs[rank].home.shape, gather(game.chains(), rank))
    == all_shapes.filter(ideal => {
      first_size - 2 <= ideal.size <= first_size + 2 and would_look_the_same(drops, rank, ideal)
    })
}
