// One empty shell among the crabs, and who gets it. Crabs are always listed from the highest rank
// to the lowest, and a crab is known by its place in that list.
import ./crab { Crab }
import ./shell { Shell }

pub spec fn live_apart(crabs: [Crab]) -> Bool {
  every a in 0..crabs.size {
    every b in 0..a { crabs[a].home.id != crabs[b].home.id }
  }
}

pub spec fn is_empty(shell: Shell, crabs: [Crab]) -> Bool {
  every crab in crabs { crab.home.id != shell.id }
}

pub type Vacancy {
  pub readonly crabs: List<Crab>,
  pub readonly shell: Shell,
  pub readonly taker: Size?,
}
  // No shell holds two crabs, and the vacant one holds none.
  claim live_apart(@crabs) and is_empty(@shell, @crabs)
  // It goes to the highest-ranking crab that strictly prefers it, and to nobody if none does.
  claim if @taker is some(rank) {
    rank < @crabs.size
      and @crabs[rank].prefers(@shell)
      and every higher in 0..rank { not @crabs[higher].prefers(@shell) }
  } else {
    every crab in @crabs { not crab.prefers(@shell) }
  }

pub fn Vacancy.new(take crabs: List<Crab>, shell: Shell) -> Vacancy {
  proved require live_apart(crabs) and is_empty(shell, crabs)
  claim result.crabs == crabs and result.shell == shell

  taker = crabs.find_where(crab => crab.prefers(shell))
  Vacancy { crabs, shell, taker }
}

// Whether `later` is what's left once the taker has moved in, and nothing else has changed.
pub spec fn follows(later: Vacancy, earlier: Vacancy) -> Bool {
  rank = earlier.taker else return false
  later.shell == earlier.crabs[rank].home
    and later.crabs.size == earlier.crabs.size
    and every each in 0..later.crabs.size {
      later.crabs[each].wish == earlier.crabs[each].wish
        and later.crabs[each].home
          == (if each == rank { earlier.shell } else { earlier.crabs[each].home })
    }
}

// Every move makes this smaller, which is why a chain can't go on forever.
pub spec fn total_misfit(crabs: [Crab]) -> Int { crabs.sum(crab => crab.misfit(crab.home)) }

// Moves the taker in, which leaves its old shell vacant.
pub fn Vacancy.next(self) -> Vacancy? {
  claim (result is none) == (@taker is none)
  claim if result is some(later) {
    follows(later, self) and 0 <= total_misfit(later.crabs) < total_misfit(@crabs)
  }

  rank = try @taker
  var crabs = copy @crabs
  crabs[rank].home = @shell
  Vacancy(crabs, @crabs[rank].home)
}
