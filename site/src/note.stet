// The player's guesses, and the chains that they predict.
import json { Json }
import ./attempt { Attempt, Plan }
import ./pool { Pool }
import ./secret { Secret }
import ./shell { Opening, Shape, ShellSize, Weight }

pub data Note { size: ShellSize? = none, weight: Weight? = none, opening: Opening? = none }

pub Note is Json

// The ideal that the note describes, once all three parts are filled in.
pub fn Note.guess(self) -> Shape? {
  claim if result is some(ideal) {
    @size == ideal.size and @weight == ideal.weight and @opening == ideal.opening
  } else {
    @size is none or @weight is none or @opening is none
  }

  Shape { size: try @size, weight: try @weight, opening: try @opening }
}

// Who would move when a plan's next shell falls, and when any after that does, and who would end up
// in the shell that the shy crab wants.
pub data Forecast { next: List<Size>, after_that: List<Size>?, keeper: Size? }

// The page gets only this much of an imagined try, since comparing its crabs with the real ones
// would tell whether the notes are right.
pub fn forecast(pool: Pool, notes: [Note], plan: Plan) -> Forecast? {
  tried = try imagine_try(pool, notes, plan)
  Forecast {
    next: tried.first.movers(),
    after_that: tried.second?.movers(),
    keeper: tried.after().keeper(),
  }
}

// What a plan would do if the notes were right. Every crab but the shy one needs a full note, or
// else its real tastes would leak into the answer.
fn imagine_try(pool: Pool, notes: [Note], plan: Plan) -> Attempt? {
  Attempt(try imagine(pool, notes), plan)
}

// The pool as the notes describe it.
fn imagine(pool: Pool, notes: [Note]) -> Pool? {
  claim (result is not none) == are_full(notes, pool.shy_rank())
  claim if result is some(imagined) { is_imagined(imagined, pool, notes, pool.shy_rank()) }

  var imagined = pool
  for rank in 0..pool.shy_rank() {
    imagined = imagined.with_wish(rank, :ideal(Secret(try notes.get(rank)?.guess())))
  }

  imagined
}

spec fn are_full(notes: [Note], count: Int) -> Bool {
  count <= notes.size and every rank in 0..count { notes[rank].guess() is not none }
}

// Whether the first `count` crabs want what their notes say, and all else is as it is in `pool`.
spec fn is_imagined(imagined: Pool, pool: Pool, notes: [Note], count: Int) -> Bool {
  imagined.next_id == pool.next_id
    and imagined.crabs.size == pool.crabs.size
    and every rank, crab in imagined.crabs {
      crab.home == pool.crabs[rank].home
        and if rank < count {
          crab.wish is :ideal(ideal) and notes[rank].guess() == ideal.open()
        } else {
          crab.wish == pool.crabs[rank].wish
        }
    }
}

// Two pools that look alike get the same forecast, whatever their crabs really want.
pub proof fn forecast_keeps_secrets(a: Pool, b: Pool, notes: [Note], plan: Plan) {
  require a.crabs.size == b.crabs.size and a.next_id == b.next_id and a.shy_crab() == b.shy_crab()
  require every rank, crab in a.crabs { crab.home == b.crabs[rank].home }
  claim forecast(a, notes, plan) == forecast(b, notes, plan)
}

// A player whose notes are right is shown the chains that the plan will really make.
pub proof fn right_notes_foretell_the_chain(pool: Pool, notes: [Note], plan: Plan) {
  require pool.shy_rank() <= notes.size
  require every rank in 0..pool.shy_rank() {
    pool.crabs[rank].wish is :ideal(ideal) and notes[rank].guess() == ideal.open()
  }

  spec first = pool.offer(plan.first)
  claim forecast(pool, notes, plan)
    == if plan.second is some(shape) {
      second = first.after.offer(shape)
      Forecast { next: first.movers(), after_that: second.movers(), keeper: second.after.keeper() }
    } else {
      Forecast { next: first.movers(), after_that: none, keeper: first.after.keeper() }
    }
}
