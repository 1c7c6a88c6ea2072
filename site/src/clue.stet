// What the player has seen of each crab, and what that rules out.
import ./crab { Crab, Reaction }
import ./pool { Chain }
import ./shell { Shape, Shell, all_shapes }

// What one crab did about one vacant shell. It holds nothing that the player couldn't see.
pub data Clue { home: Shape, offered: Shape, reaction: Reaction }

pub fn observe(subject: Crab, vacant: Shell) -> Clue {
  // No clue ever speaks against the truth.
  claim if subject.wish is :ideal(ideal) { result.allows(ideal.open()) }

  Clue { home: subject.home.shape, offered: vacant.shape, reaction: subject.reaction(vacant) }
}

// Whether a crab with this ideal would have done the same.
pub fn Clue.allows(self, ideal: Shape) -> Bool {
  claim every subject: Crab, vacant: Shell {
    if subject.wish is :ideal(secret)
        and secret.open() == ideal
        and subject.home.shape == @home
        and vacant.shape == @offered {
      result == (subject.reaction(vacant) == @reaction)
    }
  }

  crab.imagined_reaction(ideal, @home, @offered) == @reaction
}

// A crab doesn't go back to inspect the shell that it has just left, so that gives no clue.
pub fn at_step(chain: Chain, step: Size, rank: Size) -> Clue? {
  claim (result is none) == (step > 0 and chain.vacancies[step - 1].taker == rank)

  // A clue is the two shells and what the crab did, and nothing more.
  claim if result is some(clue) {
    (subject, vacant) = (chain.vacancies[step].crabs[rank], chain.vacancies[step].shell)
    clue == Clue {
      home: subject.home.shape,
      offered: vacant.shape,
      reaction: subject.reaction(vacant),
    }
  }

  if chain.left_by(step) == rank { return none }
  vacancy = chain.vacancies[step]
  observe(vacancy.crabs[rank], vacancy.shell)
}

pub fn gather(chains: [Chain], rank: Size) -> List<Clue> {
  // No clue is lost, and none is made up.
  claim every chain in chains {
    every step in 0..chain.vacancies.size {
      if at_step(chain, step, rank) is some(clue) { result.has(clue) }
    }
  }

  claim every clue in result {
    any chain in chains {
      any step in 0..chain.vacancies.size { at_step(chain, step, rank) == clue }
    }
  }

  var clues = List<Clue>()
  for chain in chains {
    for step in 0..chain.vacancies.size {
      if at_step(chain, step, rank) is some(clue) { clues.push(clue) }
    }
  }

  clues
}

// Every ideal that a crab could have, given where it lives now and all that it has done.
pub fn suspects(home: Shape, clues: [Clue]) -> List<Shape> {
  claim every ideal: Shape { result.has(ideal) == not is_ruled_out(ideal, home, clues) }

  prove every ideal: Shape { all_shapes.has(ideal) } by { shell.is_listed(ideal) }
  all_shapes.filter(ideal => could_be(ideal, home, clues))
}

// A crab with this ideal couldn't live where this one does, or couldn't have lived where it once
// did, or would have done something else.
pub spec fn is_ruled_out(ideal: Shape, home: Shape, clues: [Clue]) -> Bool {
  ideal.size_gap(home) > 2
    or (any clue in clues { ideal.size_gap(clue.home) > 2 })
    or (any clue in clues { not clue.allows(ideal) })
}

pub fn could_be(ideal: Shape, home: Shape, clues: [Clue]) -> Bool {
  claim result == not is_ruled_out(ideal, home, clues)

  crab.is_within_reach(ideal, home)
    and clues.all(clue => crab.is_within_reach(ideal, clue.home) and clue.allows(ideal))
}
