import ./helpers { homes }

test "a pool has crabs of different tastes, in poor but livable shells" (
  level: Level,
  number: PoolNumber,
) {
  pool = Deal(level, number).pool
  residents = pool.crabs[..pool.shy_rank()]
  expect residents.size == level.crab_count and pool.shy_crab().wish == :hiding
  for resident in residents {
    expect 3 <= resident.misfit(resident.home) <= 6
    expect residents.count(other => other.wish == resident.wish) == 1
  }
}

test "the same number always deals the same pool, and another number doesn't" {
  expect Deal(:cove, 12).pool == Deal(:cove, 12).pool
  expect homes(Deal(:cove, 12).pool) != homes(Deal(:cove, 13).pool)
}
