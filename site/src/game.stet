// One game: some shells to study the crabs with, and then a few tries at rehousing the shy one.
import json { Json }
import ./deal { Deal }
import ./note { Note }
import ./pool { Chain, Pool }
import ./quest { Quest }
import ./shell { Shape }

pub const max_tries = 3

pub type Move = drop(Shape) | call_shy_crab

pub Move is Json

pub type Stage = studying | rehousing | won | lost

pub type Game {
  deal: Deal,
  pub readonly shell_count: Size,
  pub readonly experiments: List<Chain> = [],
  pub readonly quest: Quest? = none,
  // How many experiments a wave had to undo before the task could be set.
  pub readonly undone: Size = 0,
  pub readonly tries: List<Chain> = [],
}
  claim @experiments.size <= @shell_count and @tries.size <= max_tries
  // The task is set in the pool as the experiments left it, apart from any that were undone.
  claim @undone <= @experiments.size
  claim if @quest is some(quest) { quest.is_set_in(@pool_after(@experiments.size - @undone)) }

pub fn Game.new(take deal: Deal, shell_count: Size) -> Game { Game { deal, shell_count } }

pub fn Game.stage(self) -> Stage {
  quest = @quest else return :studying
  if @tries.any(chain => quest.is_done_by(chain)) { return :won }
  if @tries.size == max_tries { :lost } else { :rehousing }
}

pub fn Game.is_over(self) -> Bool { @stage() is :won | :lost }

pub fn Game.shells_left(self) -> Size {
  match @stage() {
    :studying => @shell_count - @experiments.size
    :rehousing => max_tries - @tries.size
    :won | :lost => 0
  }
}

// The crabs as they are now. A failed try is undone, so that the task stays possible.
pub fn Game.pool(self) -> Pool {
  quest = @quest else return @pool_after(@experiments.size)
  @tries.first_where(chain => quest.is_done_by(chain))?.after else quest.pool
}

fn Game.pool_after(self, experiment_count: Size) -> Pool {
  if experiment_count == 0 { @deal.pool } else { @experiments[experiment_count - 1].after }
}

pub fn Game.chains(self) -> List<Chain> { @experiments + @tries }

// A move that isn't allowed does nothing.
pub fn Game.play(edit self, move: Move) {
  match move {
    :drop(shape) if @shells_left() > 0 => {
      chain = @pool().offer(shape)
      if @quest is none { @experiments.push(chain) } else { @tries.push(chain) }
    }
    :call_shy_crab if @quest is none => @set_quest()
    else => return
  }
}

// A player can house the crabs so well that no drop frees a shell. Then the latest drops are
// undone, until one would.
fn Game.set_quest(edit self) {
  claim @quest is not none

  for count in reverse 1..=@experiments.size {
    quest = Quest.build(@pool_after(count)) else continue
    @quest = quest
    @undone = @experiments.size - count
    return
  }

  @quest = @deal.quest
  @undone = @experiments.size
}

pub fn Game.ideal_of(self, rank: Size) -> Shape {
  :ideal(ideal) = @deal.pool.crabs[rank].wish else panic("the shy crab has no ideal")
  ideal
}

pub data Score { right_notes: Size, knew_everyone: Bool, first_try: Bool, longest_chain: Bool }

pub fn Game.score(self, notes: [Note]) -> Score {
  crab_count = @deal.pool.shy_rank()
  var right_notes: Size = 0
  for rank in 0..crab_count {
    if notes[rank].guess() == @ideal_of(rank) { right_notes += 1 }
  }

  is_won = @stage() == :won
  Score {
    right_notes,
    knew_everyone: right_notes == crab_count,
    first_try: is_won and @tries.size == 1,
    longest_chain: is_won and @tries.last()?.move_count() == @quest?.longest_chain(),
  }
}

pub fn Score.stars(self) -> Size {
  [@knew_everyone, @first_try, @longest_chain].count(is_earned => is_earned)
}
