// The final task: the shy crab wants a shell that another crab is living in.
import ./attempt { Attempt, Plan }
import ./pool { Pool }
import ./secret { Secret }
import ./shell { Shape, Shell, all_shapes }

pub type Quest {
  pub readonly pool: Pool,
  // The rank of the crab whose shell is wanted.
  pub readonly owner: Size,
  // A drop that works, by as long a chain as any does.
  pub readonly answer: Secret<Plan>,
  // How many drops work.
  answer_count: Secret<Size>,
}
  claim @owner < @pool.shy_rank()
  claim @pool.shy_crab().wish == :one_shell(@pool.crabs[@owner].home.id)
  // The task can always be done.
  claim delivers(Attempt(@pool, @answer.open()), @pool.crabs[@owner].home)
  // No drop does it by a longer chain.
  claim every shape: Shape {
    tried = Attempt(@pool, Plan { first: shape })
    if delivers(tried, @pool.crabs[@owner].home) {
      tried.move_count() <= Attempt(@pool, @answer.open()).move_count()
    }
  }

fn delivers(tried: Attempt, wanted: Shell) -> Bool { tried.after().shy_crab().home == wanted }

// The pool once the shy crab has picked the shell that `owner` lives in.
fn wishing_for(pool: Pool, owner: Size) -> Pool {
  require owner < pool.shy_rank()

  pool.with_wish(pool.shy_rank(), :one_shell(pool.crabs[owner].home.id))
}

// Whether this plan would bring the shy crab that shell, if she picked it.
spec fn passes_down(pool: Pool, owner: Size, plan: Plan) -> Bool {
  hopeful = wishing_for(pool, owner)
  Attempt(hopeful, plan) returns _ and delivers(Attempt(hopeful, plan), pool.crabs[owner].home)
}

// Whether there's any shell that one drop could pass down to the shy crab.
pub spec fn has_a_task(pool: Pool) -> Bool {
  any owner in 0..pool.shy_rank() {
    any first: Shape { passes_down(pool, owner, Plan { first }) }
  }
}

// Whether every drop that passes down the shell of one of the first `count` crabs does so by a
// chain that's no longer than the one in `best`.
spec fn is_unbeaten(best: Quest?, pool: Pool, count: Int) -> Bool {
  every owner in 0..count {
    every shape: Shape {
      if passes_down(pool, owner, Plan { first: shape }) {
        best is some(quest)
          and wishing_for(pool, owner).offer(shape).move_count() <= quest.longest_chain()
      }
    }
  }
}

// Of all the shells that one drop could pass down to the shy crab, this picks the one with the
// longest chain, and then the fewest answers. It returns none if no drop would free any shell.
pub fn Quest.build(pool: Pool) -> Quest? {
  claim if result is some(quest) { quest.is_set_in(pool) }
  claim (result is not none) == has_a_task(pool)

  // Whichever shell she had picked, no drop would bring it by a longer chain.
  claim is_unbeaten(result, pool, pool.shy_rank())

  var best: Quest? = none
  for owner in 0..pool.shy_rank() {
    invariant is_unbeaten(best, pool, owner)

    quest = for_shell_of(pool, owner) else continue
    if best is some(rival) and rival.difficulty() >= quest.difficulty() { continue }
    best = quest
  }

  best
}

fn Quest.difficulty(self) -> (Int, Int) { (@longest_chain(), -Int(@answer_count.open())) }

fn for_shell_of(pool: Pool, owner: Size) -> Quest? {
  require owner < pool.shy_rank()

  claim if result is some(quest) {
    quest.pool == wishing_for(pool, owner)
      and quest.owner == owner
      and passes_down(pool, owner, quest.answer.open())
  } else {
    every shape: Shape { not passes_down(pool, owner, Plan { first: shape }) }
  }

  prove every shape: Shape { all_shapes.has(shape) } by { shell.is_listed(shape) }
  wanted = pool.crabs[owner].home
  hopeful = wishing_for(pool, owner)
  plans = all_shapes.map(first => Plan { first })
  answers = plans.filter(plan => delivers(Attempt(hopeful, plan), wanted))
  answer = try answers.max_by(plan => Attempt(hopeful, plan).move_count())
  Quest { pool: hopeful, owner, answer: Secret(answer), answer_count: Secret(answers.size) }
}

// Whether every crab has the shell that it has in `pool`, and all but the shy one the same tastes.
pub spec fn Quest.is_set_in(self, pool: Pool) -> Bool {
  @pool.crabs.size == pool.crabs.size
    and @pool.shy_crab().home == pool.shy_crab().home
    and every rank in 0..pool.shy_rank() { @pool.crabs[rank] == pool.crabs[rank] }
}

pub fn Quest.wanted(self) -> Shell {
  // It's the shell that the shy crab wants, and she isn't in it yet.
  claim @pool.shy_crab().wish == :one_shell(result.id) and @pool.shy_crab().home.id != result.id

  @pool.crabs[@owner].home
}

pub fn Quest.longest_chain(self) -> Int { Attempt(@pool, @answer.open()).move_count() }

pub fn Quest.is_done_by(self, tried: Attempt) -> Bool {
  claim result == (tried.after().crabs.last()?.home == @wanted())

  delivers(tried, @wanted())
}

// Whatever is dropped, the shy crab doesn't take it, or end up in it.
pub proof fn comes_secondhand(quest: Quest, shape: Shape) {
  spec chain = quest.pool.offer(shape)
  claim chain.vacancies[0].taker != quest.pool.shy_rank()
  claim chain.after.shy_crab().home.id != chain.dropped().id
}
