import ./helpers { homes, pool_of }

test "a pool has crabs of different tastes, in poor but livable shells" (
  level: Level,
  number: PoolNumber,
) {
  pool = Deal(level, number).pool
  residents = pool.crabs[..pool.shy_rank()]
  expect residents.size == level.crab_count and pool.shy_crab().wish == :hiding
  for resident in residents {
    expect 3 <= resident.misfit(resident.home) <= 6
    expect residents.count(other => other.wish == resident.wish) == 1
  }
}

test "the same number always deals the same pool, and another number doesn't" {
  expect Deal(:cove, 12).pool == Deal(:cove, 12).pool
  expect homes(Deal(:cove, 12).pool) != homes(Deal(:cove, 13).pool)
}

// Saved games and shared links hold only a pool's number, so dealing must never change.
test "the first pool is the one that it has always been" {
  pool = Deal(:shallows, 1).pool
  expect pool == pool_of([
    ("4 heavy oval", "2 heavy slit"),
    ("4 medium round", "6 medium slit"),
    ("6 heavy round", "5 medium slit"),
    ("3 medium slit", "3 light round"),
  ])
}
