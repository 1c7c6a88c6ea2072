// The final task: the shy crab wants a shell that another crab is living in. The code calls it a
// quest, since `task` is one of Stet's own words.
import ./attempt { Attempt, DropCount, Plan }
import ./pool { Pool }
import ./secret { Secret }
import ./shell { Shape, Shell, all_shapes }

pub type Quest {
  pub readonly pool: Pool,
  // The rank of the crab that has the wanted shell as each try starts. A first drop may give it
  // another keeper.
  pub readonly owner: Size,
  // How many drops a try has.
  pub readonly drop_count: DropCount,
  // A plan that works, in as many moves as any does.
  pub readonly answer: Secret<Plan>,
  // How many plans work.
  answer_count: Secret<Size>,
}
  claim @owner < @pool.shy_rank()
  claim @pool.shy_crab().wish == :one_shell(@pool.crabs[@owner].home.id)
  // The task can always be done in the drops that a try has.
  claim @answer.open().drop_count() == @drop_count
  claim brings(@pool, @pool.crabs[@owner].home, @answer.open())
  // It can never be done in fewer, and no try does it in more moves than the answer.
  claim every plan: Plan {
    if plan.drop_count() <= @drop_count and brings(@pool, @pool.crabs[@owner].home, plan) {
      plan.drop_count() == @drop_count
        and Attempt(@pool, plan).move_count() <= Attempt(@pool, @answer.open()).move_count()
    }
  }

fn delivers(tried: Attempt, wanted: Shell) -> Bool { tried.after().shy_crab().home == wanted }

spec fn brings(hopeful: Pool, wanted: Shell, plan: Plan) -> Bool {
  Attempt(hopeful, plan) returns _ and delivers(Attempt(hopeful, plan), wanted)
}

// The pool once the shy crab has picked the shell that `owner` lives in.
fn wishing_for(pool: Pool, owner: Size) -> Pool {
  require owner < pool.shy_rank()

  pool.with_wish(pool.shy_rank(), :one_shell(pool.crabs[owner].home.id))
}

// Whether this plan would bring the shy crab that shell, if she picked it.
spec fn passes_down(pool: Pool, owner: Size, plan: Plan) -> Bool {
  brings(wishing_for(pool, owner), pool.crabs[owner].home, plan)
}

// Whether this plan has that many drops and would pass the shell down, and no shorter plan would.
spec fn solves(pool: Pool, owner: Size, drop_count: DropCount, plan: Plan) -> Bool {
  plan.drop_count() == drop_count
    and passes_down(pool, owner, plan)
    and (drop_count == 1 or every first: Shape { not passes_down(pool, owner, Plan { first }) })
}

// Whether there's any shell that takes just that many drops to pass down to the shy crab.
pub spec fn has_a_task(pool: Pool, drop_count: DropCount) -> Bool {
  any owner in 0..pool.shy_rank() {
    any plan: Plan { solves(pool, owner, drop_count, plan) }
  }
}

// Whether every plan that passes down the shell of one of the first `count` crabs does so in no
// more moves than the one in `best`.
spec fn is_unbeaten(best: Quest?, pool: Pool, drop_count: DropCount, count: Int) -> Bool {
  every owner in 0..count {
    every plan: Plan {
      if solves(pool, owner, drop_count, plan) {
        best is some(quest)
          and Attempt(wishing_for(pool, owner), plan).move_count() <= quest.most_moves()
      }
    }
  }
}

// Of all the shells that take just that many drops to pass down to the shy crab, this picks the one
// with the most moves, then the fewest answers, and then the highest-ranking owner.
pub fn Quest.build(pool: Pool, drop_count: DropCount = 1) -> Quest? {
  claim if result is some(quest) { quest.is_set_in(pool) and quest.drop_count == drop_count }
  claim (result is not none) == has_a_task(pool, drop_count)

  // Whichever of those shells she had picked, no plan would bring it in more moves.
  claim is_unbeaten(result, pool, drop_count, pool.shy_rank())

  var best: Quest? = none
  for owner in 0..pool.shy_rank() {
    invariant is_unbeaten(best, pool, drop_count, owner)

    quest = for_shell_of(pool, owner, drop_count) else continue
    if best is some(rival) and rival.difficulty() >= quest.difficulty() { continue }
    best = quest
  }

  best
}

fn Quest.difficulty(self) -> (Int, Int) { (@most_moves(), -Int(@answer_count.open())) }

fn for_shell_of(pool: Pool, owner: Size, drop_count: DropCount) -> Quest? {
  require owner < pool.shy_rank()

  claim if result is some(quest) {
    quest.pool == wishing_for(pool, owner)
      and quest.owner == owner
      and quest.drop_count == drop_count
      and solves(pool, owner, drop_count, quest.answer.open())
  } else {
    every plan: Plan { not solves(pool, owner, drop_count, plan) }
  }

  wanted = pool.crabs[owner].home
  hopeful = wishing_for(pool, owner)
  if drop_count == 2 and not plans_that_deliver(hopeful, wanted, 1).is_empty() { return none }
  answers = plans_that_deliver(hopeful, wanted, drop_count)
  answer = try answers.max_by(plan => Attempt(hopeful, plan).move_count())
  Quest {
    pool: hopeful,
    owner,
    drop_count,
    answer: Secret(answer),
    answer_count: Secret(answers.size),
  }
}

fn plans_that_deliver(hopeful: Pool, wanted: Shell, drop_count: DropCount) -> List<Plan> {
  claim every plan in result {
    plan.drop_count() == drop_count and brings(hopeful, wanted, plan)
  }

  claim every plan: Plan {
    if plan.drop_count() == drop_count and brings(hopeful, wanted, plan) { result.has(plan) }
  }

  prove every shape: Shape { all_shapes.has(shape) } by { shell.is_listed(shape) }
  var plans = List<Plan>()
  for at, first in all_shapes {
    invariant every plan: Plan {
      if all_shapes[..at].has(plan.first)
          and plan.drop_count() == drop_count
          and brings(hopeful, wanted, plan) {
        plans.has(plan)
      }
    }

    plans.append(starting_with(first, hopeful, wanted, drop_count))
  }

  plans
}

// There are 6,561 pairs for each shell, so a first drop is played just once for all of its own.
fn starting_with(first: Shape, hopeful: Pool, wanted: Shell, drop_count: DropCount) -> List<Plan> {
  claim every plan in result {
    plan.drop_count() == drop_count and brings(hopeful, wanted, plan)
  }

  claim every plan: Plan {
    if plan.first == first and plan.drop_count() == drop_count and brings(hopeful, wanted, plan) {
      result.has(plan)
    }
  }

  prove every shape: Shape { all_shapes.has(shape) } by { shell.is_listed(shape) }
  between = hopeful.offer(first).after
  if drop_count == 1 {
    return if between.shy_crab().home == wanted { [Plan { first }] } else { [] }
  }

  seconds = all_shapes.filter(second => between.offer(second).after.shy_crab().home == wanted)
  plans = seconds.map(second => Plan { first, second })
  prove every second: Shape {
    if brings(hopeful, wanted, Plan { first, second }) { seconds.has(second) }
  }

  prove every second in seconds { plans.has(Plan { first, second }) }
  plans
}

// Whether every crab has the shell that it has in `pool`, and all but the shy one the same tastes.
pub spec fn Quest.is_set_in(self, pool: Pool) -> Bool {
  @pool.crabs.size == pool.crabs.size
    and @pool.shy_crab().home == pool.shy_crab().home
    and every rank in 0..pool.shy_rank() { @pool.crabs[rank] == pool.crabs[rank] }
}

pub fn Quest.wanted(self) -> Shell {
  // It's the shell that the shy crab wants, and she isn't in it yet.
  claim @pool.shy_crab().wish == :one_shell(result.id) and @pool.shy_crab().home.id != result.id

  @pool.crabs[@owner].home
}

// The most moves in which a try can do the task, counting both chains if it has two.
pub fn Quest.most_moves(self) -> Int { Attempt(@pool, @answer.open()).move_count() }

pub fn Quest.is_done_by(self, tried: Attempt) -> Bool {
  claim result == (tried.after().crabs.last()?.home == @wanted())

  delivers(tried, @wanted())
}

// Whether the try has had all its drops, and the shy crab isn't home.
pub fn Quest.is_missed_by(self, tried: Attempt) -> Bool {
  tried.drop_count() == @drop_count and not @is_done_by(tried)
}

// Whatever is dropped, the shy crab doesn't take it, or end up in it.
pub proof fn comes_secondhand(quest: Quest, shape: Shape) {
  spec chain = quest.pool.offer(shape)
  claim chain.vacancies[0].taker != quest.pool.shy_rank()
  claim chain.after.shy_crab().home.id != chain.dropped().id
}
