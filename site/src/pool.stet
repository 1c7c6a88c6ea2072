// The crabs between drops, and the chain of moves that one dropped shell starts.
import ./crab { Crab, Wish }
import ./secret { Secret }
import ./shell { Shape, Shell }
import ./vacancy { Vacancy, follows, live_apart }

// The shy crab starts in this, which it outgrew long ago.
const thimble = Shape { size: 1, weight: :light, opening: :round }

pub data Resident { ideal: Shape, home: Shape }

// The shy crab ranks lowest, so it's the last of the crabs.
pub type Pool { pub readonly crabs: List<Crab>, pub readonly next_id: Int }
  claim @crabs.size >= 1 and live_apart(@crabs)
  claim every crab in @crabs { crab.home.id < @next_id }

// Everything that happened to one dropped shell. Each vacancy has the crabs as they were then.
pub type Chain { pub readonly vacancies: List<Vacancy>, pub readonly after: Pool }
  claim @vacancies.size >= 1
  claim every step in 1..@vacancies.size { follows(@vacancies[step], @vacancies[step - 1]) }
  claim @vacancies[@vacancies.size - 1].taker is none
  claim @after.crabs == @vacancies[@vacancies.size - 1].crabs

pub fn Pool.new(residents: [Resident]) -> Pool {
  var crabs = List<Crab>()
  for id, resident in residents {
    home = Shell { id, shape: resident.home }
    crabs.push(Crab { wish: :ideal(Secret(resident.ideal)), home })
  }

  crabs.push(Crab { wish: :hiding, home: Shell { id: residents.size, shape: thimble } })
  Pool { crabs, next_id: residents.size + 1 }
}

// Whether no crab lives in a shell that's out of its reach.
pub spec fn all_fit(crabs: [Crab]) -> Bool {
  every resident in crabs {
    if resident.wish is :ideal(ideal) { crab.is_within_reach(ideal.open(), resident.home.shape) }
  }
}

pub fn Pool.shy_rank(self) -> Size { @crabs.size - 1 }

pub fn Pool.shy_crab(self) -> read Crab { @crabs[@shy_rank()] }

// The rank of whoever lives in the shell that the shy crab wants, once she has picked one.
pub fn Pool.keeper(self) -> Size? {
  claim if result is some(rank) {
    rank < @crabs.size and @shy_crab().wish == :one_shell(@crabs[rank].home.id)
  } else {
    every crab in @crabs { @shy_crab().wish != :one_shell(crab.home.id) }
  }

  :one_shell(id) = @shy_crab().wish else return none
  @crabs.find_where(crab => crab.home.id == id)
}

// The same pool, except that one crab has changed its mind.
pub fn Pool.with_wish(self, rank: Size, wish: Wish) -> Pool {
  require rank < @crabs.size
  claim result.crabs.size == @crabs.size and result.next_id == @next_id
  claim every each, before in @crabs {
    result.crabs[each] == (if each == rank { Crab { wish, home: before.home } } else { before })
  }

  var crabs = copy @crabs
  crabs[rank].wish = wish
  Pool { crabs, next_id: @next_id }
}

spec fn stayed_or_gained(before: Crab, after: Crab) -> Bool {
  after.wish == before.wish and (after.home == before.home or before.prefers(after.home))
}

// Drops a new shell, and follows the vacancies until one is left that nobody wants.
pub fn Pool.offer(self, shape: Shape) -> Chain {
  claim terminates
  claim result.vacancies[0].crabs == @crabs
  claim result.vacancies[0].shell == Shell { id: @next_id, shape }

  // No crab is lost, or ends up worse off.
  claim result.after.crabs.size == @crabs.size
  claim every rank, before in @crabs { stayed_or_gained(before, result.after.crabs[rank]) }

  // The tide never takes the shell that the shy crab wants.
  claim if @keeper() is not none { result.after.keeper() is not none }

  dropped = Shell { id: @next_id, shape }
  var vacancies = List<Vacancy>()
  var current = Vacancy(@crabs, dropped)
  loop {
    decreases vacancy.total_misfit(current.crabs)
    invariant current.shell.id <= @next_id and current.crabs.size == @crabs.size
    invariant every crab in current.crabs { crab.home.id <= @next_id }

    invariant if @keeper() is some(rank) {
      id = @crabs[rank].home.id
      current.shell.id == id or any crab in current.crabs { crab.home.id == id }
    }

    // The chain starts with the dropped shell, and each vacancy follows from the one before.
    invariant if vacancies.is_empty() {
      current.crabs == @crabs and current.shell == dropped
    } else {
      vacancies[0].crabs == @crabs
        and vacancies[0].shell == dropped
        and follows(current, vacancies[vacancies.size - 1])
    }

    vacancies.push(current)
    current = current.next() else break
  }

  Chain { vacancies, after: Pool { crabs: current.crabs, next_id: @next_id + 1 } }
}

// Whether the chain began with a new shell, among the crabs as they are in `pool`.
pub spec fn Chain.starts_in(self, pool: Pool) -> Bool {
  @vacancies[0].crabs == pool.crabs and @vacancies[0].shell.id == pool.next_id
}

pub fn Chain.dropped(self) -> Shell { @vacancies[0].shell }

pub fn Chain.move_count(self) -> Size {
  claim @vacancies[result].taker is none
  claim every step in 0..result { @vacancies[step].taker is not none }

  @vacancies.size - 1
}

// The ranks of the crabs that moved, in order. A crab may move more than once.
pub fn Chain.movers(self) -> List<Size> { @vacancies.filter_map(each => each.taker) }

// The crab that moved out of the shell that's vacant at this step. The first step has none.
pub fn Chain.left_by(self, step: Size) -> Size? {
  if step == 0 { none } else { @vacancies[step - 1].taker }
}
