import crc { crc32 }
import ./helpers { homes, open_pool, pool_of, true_ideal }
import ./pool { graft_pool }

test "a pool has crabs of different tastes, in poor but livable shells" (
  level: Level,
  number: PoolNumber,
) {
  pool = Deal(level, number).pool
  residents = pool.crabs[..pool.shy_rank()]
  expect residents.size == level.crab_count and pool.shy_crab().wish is :hiding
  for resident in residents { expect 3 <= resident.misfit(resident.home) <= 6 }
  ideals = List.filled_by(residents.size, rank => true_ideal(pool, rank))
  expect Set.of(ideals).size == residents.size
}

test "the same number always deals the same pool, and another number doesn't" {
  expect open_pool(Deal(:cove, 12).pool) == open_pool(Deal(:cove, 12).pool)
  expect homes(Deal(:cove, 12).pool) != homes(Deal(:cove, 13).pool)
}

// Saved games and shared links hold only a pool's number, so dealing must never change.
test "the first pool is the one that it has always been" {
  first = pool_of([
    ("4 heavy oval", "2 heavy slit"),
    ("4 medium round", "6 medium slit"),
    ("6 heavy round", "5 medium slit"),
    ("3 medium slit", "3 light round"),
  ])
  expect open_pool(Deal(:shallows, 1).pool) == open_pool(first)
}

test "each level has the crabs and the shells that it has always had" {
  expect Level.all.map(level => (level.name, level.crab_count, level.shell_count))
    == [("shallows", 4, 6), ("cove", 6, 6), ("reef", 7, 5)]
}

// A checksum of the tastes, the homes and the opening task of every pool in a level.
fn fingerprint(level: Level) -> u32 {
  var sum: u32 = 0
  for number in 1..=9999 {
    dealt = Deal(level, number)
    for resident in dealt.pool.crabs {
      if resident.wish is :ideal(ideal) { sum = crc32(sum, ideal.open().label()) }
      sum = crc32(sum, " in {resident.home.shape.label()}, ")
    }

    quest = dealt.quest.open()
    sum = crc32(sum, "{quest.owner} in {quest.most_moves()} moves. ")
  }

  sum
}

// If this fails, people's saves and links now open other pools. Undo the change, and leave these
// numbers as they are. A new way of dealing needs a new level.
test "every pool is the one that it has always been" {
  set_time_limit(5m)
  (level, pinned) =
    each((Level.shallows, 4_148_818_543), (Level.cove, 203_149_876), (Level.reef, 2_680_077_294))
  expect fingerprint(level) == pinned
}

pub fn graft_deal(dealt: Deal, twin: Deal) -> Deal {
  Deal { ..dealt, pool: graft_pool(dealt.pool, twin.pool), quest: Secret(twin.quest.open()) }
}
