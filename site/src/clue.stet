// What the player has seen of each crab, and what that rules out.
import ./crab { Crab, Reaction }
import ./pool { Chain }
import ./shell { Shape, Shell, all_shapes }

// What one crab did about one vacant shell. It holds nothing that the player couldn't see.
pub data Clue { home: Shape, offered: Shape, reaction: Reaction }

pub fn observe(subject: Crab, vacant: Shell) -> Clue {
  // No clue ever speaks against the truth.
  claim if subject.wish is :ideal(ideal) { result.allows(ideal.open()) }

  Clue { home: subject.home.shape, offered: vacant.shape, reaction: subject.reaction(vacant) }
}

// Whether a crab with this ideal would have done the same.
pub fn Clue.allows(self, ideal: Shape) -> Bool {
  crab.imagined_reaction(ideal, @home, @offered) == @reaction
}

// A crab doesn't go back to inspect the shell that it has just left, so that gives no clue.
pub fn at_step(chain: Chain, step: Size, rank: Size) -> Clue? {
  if chain.left_by(step) == rank { return none }
  vacancy = chain.vacancies[step]
  observe(vacancy.crabs[rank], vacancy.shell)
}

pub fn gather(chains: [Chain], rank: Size) -> List<Clue> {
  var clues = List<Clue>()
  for chain in chains {
    for step in 0..chain.vacancies.size {
      if at_step(chain, step, rank) is some(clue) { clues.push(clue) }
    }
  }

  clues
}

// Every ideal that a crab could have, given where it lives now and all that it has done.
pub fn suspects(home: Shape, clues: [Clue]) -> List<Shape> {
  all_shapes.filter(ideal => could_be(ideal, home, clues))
}

pub fn could_be(ideal: Shape, home: Shape, clues: [Clue]) -> Bool {
  crab.is_within_reach(ideal, home)
    and clues.all(clue => crab.is_within_reach(ideal, clue.home) and clue.allows(ideal))
}
