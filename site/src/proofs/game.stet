// That crossing out never goes too far, in any game.
part of game

// Whatever has been played, a crab's real ideal is among the suspects that its clues leave.
pub proof fn truth_is_never_crossed_out(played: Game, rank: Size, ideal: Shape) {
  require rank < played.deal.pool.shy_rank()
  require played.deal.pool.crabs[rank].wish is :ideal(secret) and secret.open() == ideal

  spec home = played.pool().crabs[rank].home.shape
  spec clues = clue.gather(played.chains(), rank)
  claim clue.suspects(home, clues).has(ideal)

  // Every pool and every vacancy of the game has this crab, with its tastes, in a home that fits.
  prove every count in 0..=played.study.size {
    lives_by(played.pool_after(count).crabs, rank, ideal)
  } by {
    study_keeps_tastes(played, count, rank, ideal)
  }

  prove every tried in played.tries {
    every chain in tried.chains() {
      lives_by(chain.vacancies[0].crabs, rank, ideal) and lives_by(chain.after.crabs, rank, ideal)
    }
  } by {
    chain_keeps_tastes(tried.first, rank, ideal)
    chain_keeps_tastes(tried.latest(), rank, ideal)
  }

  prove every chain in played.chains() {
    lives_by(chain.after.crabs, rank, ideal)
      and every vacancy in chain.vacancies { lives_by(vacancy.crabs, rank, ideal) }
  } by {
    chain_keeps_tastes(chain, rank, ideal)
  }

  // Each clue comes from one of those vacancies.
  prove every seen in clues { ideal.size_gap(seen.home) <= 2 and seen.allows(ideal) }
}

// Whether the crab of this rank has this ideal and a home within its reach, and isn't the shy one.
spec fn lives_by(crabs: [Crab], rank: Size, ideal: Shape) -> Bool {
  rank < crabs.size - 1
    and crabs[rank].wish is :ideal(secret)
    and secret.open() == ideal
    and ideal.size_gap(crabs[rank].home.shape) <= 2
}

proof fn chain_keeps_tastes(chain: Chain, rank: Size, ideal: Shape) {
  require lives_by(chain.vacancies[0].crabs, rank, ideal)
  claim every step in 0..chain.vacancies.size { lives_by(chain.vacancies[step].crabs, rank, ideal) }
  claim lives_by(chain.after.crabs, rank, ideal)
}

proof fn study_keeps_tastes(played: Game, count: Size, rank: Size, ideal: Shape) {
  require count <= played.study.size and lives_by(played.deal.pool.crabs, rank, ideal)
  claim lives_by(played.pool_after(count).crabs, rank, ideal)

  if count > 0 {
    study_keeps_tastes(played, count - 1, rank, ideal)
    chain_keeps_tastes(played.study[count - 1], rank, ideal)
  }
}
