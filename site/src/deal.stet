// Makes a pool from its number, so that friends can play the same one.
import json { Json }
import random { Rng }
import ./crab
import ./pool { Pool, Resident, all_fit }
import ./quest { Quest }
import ./secret { Secret }
import ./shell { all_shapes }

// `crab_count` leaves out the shy one, as in "4 crabs and Pip".
pub table Level | title: Str | crab_count: Size | shell_count: Size {
  shallows      | "Shallows" | 4                | 6
  cove          | "Cove"     | 6                | 6
  reef          | "Reef"     | 7                | 5
}

pub Level is Json

pub const last_number = 9999

pub type PoolNumber = Int where 1 <= it <= last_number, "Pools are numbered from 1 to 9999."

// A pool comes with a task that works in it, so the game can always be finished. That task would
// say something about the crabs, so it's a secret unless it comes to be set.
pub type Deal { pub readonly pool: Pool, pub readonly quest: Secret<Quest> }
  claim @quest.open().is_set_in(@pool) and @quest.open().drop_count == 1
  claim all_fit(@pool.crabs)

pub fn Deal.from_pool(take pool: Pool) -> Deal? {
  proved require all_fit(pool.crabs)

  quest = try Quest.build(pool)
  Deal { pool, quest: Secret(quest) }
}

// Chains in a random pool tend to be short, so the liveliest of this many is dealt.
const auditions = 8

// Every crab starts at least this many steps from its ideal, which leaves it room to move.
const least_misfit = 3

pub fn Deal.new(level: Level, number: PoolNumber) -> Deal {
  var rng = random.stream(number, Int(level))
  loop {
    pools = List.filled_by(auditions, _ => random_pool(edit rng, level.crab_count))
    pool = pools.max_by(liveliness) else panic("no pool was auditioned")
    if Deal.from_pool(pool) is some(dealt) { return dealt }
  }
}

fn liveliness(pool: Pool) -> Int { all_shapes.sum(shape => Int(pool.offer(shape).move_count())) }

fn random_pool(edit rng: Rng, crab_count: Size) -> Pool {
  claim all_fit(result.crabs)

  var residents = List<Resident>()
  for ideal in rng.sample(all_shapes, crab_count) {
    poor_homes = all_shapes.filter(home => {
      crab.is_within_reach(ideal, home) and ideal.steps_to(home) >= least_misfit
    })

    home = rng.choice(poor_homes) else panic("every ideal has a poor home within reach")
    residents.push(Resident { ideal, home })
  }

  Pool(residents)
}
