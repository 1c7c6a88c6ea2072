// One game: some shells to study the crabs with, and then a few tries at rehousing the shy one.
import json { Json }
import ./attempt { Attempt, Plan }
import ./clue
import ./crab { Crab }
import ./deal { Deal }
import ./note { Note }
import ./pool { Chain, Pool }
import ./quest { Quest, has_a_task }
import ./shell { Shape }

part proofs/game

pub const max_tries = 3

pub type Move = drop(Shape) | call_shy_crab | wait_for_storm

pub Move is Json

pub type Stage = studying | rehousing | won | lost

pub type Game {
  deal: Deal,
  pub readonly shell_count: Size,
  // The chain that each drop of the study made.
  pub readonly study: List<Chain> = [],
  pub readonly quest: Quest? = none,
  pub readonly had_storm: Bool = false,
  // How many of the study's drops were undone, by the storm or by a wave, before the task was set.
  pub readonly undone: Size = 0,
  pub readonly tries: List<Attempt> = [],
}
  claim @study.size <= @shell_count and @tries.size <= max_tries
  // The task is set in the pool as the study left it, apart from any drops that were undone.
  claim @undone <= @study.size
  claim if @quest is some(quest) { quest.is_set_in(@pool_after(@study.size - @undone)) }
  // The storm undoes every drop. Otherwise one is undone only if it left a pool with no task in it.
  claim if @had_storm {
    @undone == @study.size
  } else {
    every turn in @study.size - @undone..@study.size { not has_a_task(@study[turn].after, 1) }
  }
  // A try has two drops just if there was a storm, and some shell takes two.
  claim if @quest is some(quest) {
    (quest.drop_count == 2) == (@had_storm and has_a_task(@deal.pool, 2))
  }
  // The first drop of the study lands in the pool as dealt, and each other in the pool that the one
  // before left.
  claim every turn, chain in @study {
    chain.starts_in(if turn == 0 { @deal.pool } else { @study[turn - 1].after })
  }
  // Every try starts in the task's own pool, and has no more drops than the task allows. None comes
  // before the task, or before the last has failed.
  claim if @quest is some(quest) {
    every turn, tried in @tries {
      tried.first.starts_in(quest.pool)
        and tried.first == quest.pool.offer(tried.first.dropped().shape)
        and tried.drop_count() <= quest.drop_count
        and (turn == @tries.size - 1 or quest.is_missed_by(tried))
    }
  } else {
    @tries.is_empty() and @undone == 0 and not @had_storm
  }
  // No try gets the shy crab home in fewer drops than it has, or loses her shell to the tide.
  claim if @quest is some(quest) {
    every tried in @tries {
      (tried.drop_count() == quest.drop_count or not quest.is_done_by(tried))
        and tried.after().keeper() is not none
    }
  }

pub fn Game.new(take deal: Deal, shell_count: Size) -> Game {
  claim result.stage() == :studying and result.study.is_empty()
  claim result.pool() == deal.pool and result.chances_left() == shell_count

  Game { deal, shell_count }
}

pub fn Game.stage(self) -> Stage {
  // The game is won just when the shy crab lives in the shell that she wants, and it's lost only
  // after three whole tries.
  claim (result == :studying) == (@quest is none)
  claim (result == :won) == (@quest is some(quest) and @pool().shy_crab().home == quest.wanted())
  claim (result == :lost) == (result != :won and @tries.size == 3 and not @is_between_drops())

  // No try is won by the first of two drops.
  claim if @is_between_drops() { result == :rehousing }

  quest = @quest else return :studying
  if @tries.any(tried => quest.is_done_by(tried)) { return :won }
  if @finished_tries() == max_tries { :lost } else { :rehousing }
}

// Whether the latest try has had one of its two drops.
pub fn Game.is_between_drops(self) -> Bool {
  claim result
    == (@quest?.drop_count == 2 and @tries.last() is some(tried) and tried.second is none)

  @quest is some(quest) and @tries.last() is some(tried) and tried.drop_count() < quest.drop_count
}

pub fn Game.finished_tries(self) -> Size {
  @tries.size - (if @is_between_drops() { 1 } else { 0 })
}

pub fn Game.is_over(self) -> Bool {
  // Once the study is over, the game is over just when nothing more can be dropped.
  claim result == (@quest is not none and @chances_left() == 0)

  @stage() is :won | :lost
}

// These are shells during the study, and then tries, including one that's between its drops.
pub fn Game.chances_left(self) -> Size {
  claim if @quest is none { result + @study.size == @shell_count }
  claim if @quest is not none {
    under_way = if @is_between_drops() { 1 } else { 0 }
    result == (if @stage() == :won { 0 } else { 3 - @tries.size + under_way })
  }

  match @stage() {
    :studying => @shell_count - @study.size
    :rehousing => max_tries - @finished_tries()
    :won | :lost => 0
  }
}

// The crabs as they are now. A failed try is undone, so that the task stays possible.
pub fn Game.pool(self) -> Pool {
  // Some crab always lives in the shell that the shy one wants.
  claim if @quest is not none { result.keeper() is not none }
  claim if @quest is none { result == (@study.last()?.after else @deal.pool) }
  claim if @quest is some(quest) {
    result
      == if @tries.last() is some(latest) and (quest.is_done_by(latest) or @is_between_drops()) {
        latest.after()
      } else {
        quest.pool
      }
  }

  quest = @quest else return @pool_after(@study.size)
  if @tries.last() is some(latest) and not quest.is_missed_by(latest) {
    latest.after()
  } else {
    quest.pool
  }
}

pub fn Game.winning_try(self) -> read Attempt? {
  quest = try @quest
  @tries.first_where(tried => quest.is_done_by(tried))
}

fn Game.pool_after(self, study_count: Size) -> Pool {
  if study_count == 0 { @deal.pool } else { @study[study_count - 1].after }
}

pub fn Game.chains(self) -> List<Chain> { @study + @tries.flat_map(tried => tried.chains()) }

// A move that isn't allowed does nothing.
pub fn Game.play(edit self, move: Move) {
  spec before = old self

  // A drop is played while there's a shell or a try left, and nothing else changes.
  claim if move is :drop(shape) {
    if before.quest is none and before.study.size < before.shell_count {
      @study == before.study + [before.pool().offer(shape)] and @quest is none
    } else if before.stage() == :rehousing {
      @tries.size == before.finished_tries() + 1
        and @tries[..@tries.size - 1] == before.tries[..before.finished_tries()]
        and @tries[@tries.size - 1].latest() == before.pool().offer(shape)
        and @tries[@tries.size - 1].drop_count() == (if before.is_between_drops() { 2 } else { 1 })
        and (not before.is_between_drops() or @tries.last()?.first == before.tries.last()?.first)
        and @quest == before.quest
        and @study == before.study
        and @undone == before.undone
        and @had_storm == before.had_storm
    } else {
      self == before
    }
  }

  // The shy crab always comes when she's called or after the storm, with all three tries, and never
  // changes her mind.
  claim if move is :call_shy_crab | :wait_for_storm {
    if before.quest is none {
      @stage() == :rehousing
        and @chances_left() == 3
        and @study == before.study
        and @had_storm == (move == :wait_for_storm)
    } else {
      self == before
    }
  }

  // After the storm every crab is in the shell that it was dealt, and the task is the best there.
  claim if move == :wait_for_storm and before.quest is none {
    (every rank, dealt in @deal.pool.crabs { @pool().crabs[rank].home == dealt.home })
      and @quest == (Quest.build(@deal.pool, drop_count: 2) else @deal.quest.open())
  }

  claim @deal == before.deal and @shell_count == before.shell_count

  // A player with a whole try left can still win, by dropping the answer's shells in turn.
  claim if before.stage() == :rehousing and before.quest is some(quest) and move is :drop(shape) {
    answer = quest.answer.open()
    if before.is_between_drops() {
      if Plan { first: before.tries[before.tries.size - 1].plan().first, second: shape } == answer {
        @stage() == :won
      }
    } else if shape == answer.first {
      if answer.second is none {
        @stage() == :won
      } else {
        @stage() == :rehousing and @is_between_drops()
      }
    }
  }

  match move {
    :drop(_) if @chances_left() == 0 => return
    :drop(shape) if @quest is none => @study.push(@pool().offer(shape))
    :drop(shape) if @is_between_drops() => @tries[@tries.size - 1].drop_second(shape)
    :drop(shape) => @tries.push(Attempt(@pool(), Plan { first: shape }))
    :call_shy_crab if @quest is none => @set_quest()
    :wait_for_storm if @quest is none => @set_storm_quest()
    else => return
  }
}

// The storm puts every crab back in the shell that it was dealt. If no shell takes two drops there,
// the task is the one that came with the pool.
fn Game.set_storm_quest(edit self) {
  proved require @quest is none
  claim @quest == (Quest.build(@deal.pool, drop_count: 2) else @deal.quest.open())
  claim identical(self, Game { ..old self, quest: @quest, had_storm: true, undone: @study.size })

  @quest = Quest.build(@deal.pool, drop_count: 2) else @deal.quest.open()
  @had_storm = true
  @undone = @study.size
}

// A player can house the crabs so well that no drop frees a shell. Then the latest drops are
// undone, until one would.
fn Game.set_quest(edit self) {
  proved require @quest is none
  claim @quest is not none
  claim identical(self, Game { ..old self, quest: @quest, undone: @undone })

  for last in reverse 0..@study.size {
    // Every later drop left a pool with no task in it.
    invariant every turn in last..@study.size { not has_a_task(@study[turn].after, 1) }

    quest = Quest.build(@study[last].after) else continue
    @quest = quest
    @undone = @study.size - 1 - last
    return
  }

  @quest = @deal.quest.open()
  @undone = @study.size
}

// Each crab's ideal, by rank, and the try that does the task in the most moves.
pub data Solution { ideals: List<Shape>, answer: Attempt }

pub fn Game.solution(self) -> Solution? {
  // The secrets are given out once the game has ended, and never before.
  claim (result is not none) == @is_over()
  claim if result is some(solution) and @quest is some(quest) {
    solution.answer.first.starts_in(quest.pool)
      and quest.is_done_by(solution.answer)
      and solution.answer.move_count() == quest.most_moves()
      and solution.ideals.size == @deal.pool.shy_rank()
      and every rank, ideal in solution.ideals {
        @deal.pool.crabs[rank].wish is :ideal(secret) and secret.open() == ideal
      }
  }

  if not @is_over() { return none }
  quest = try @quest
  ideals = List.filled_by(@deal.pool.shy_rank(), rank => @ideal_of(rank))
  Solution { ideals, answer: Attempt(quest.pool, quest.answer.open()) }
}

fn Game.ideal_of(self, rank: Size) -> Shape {
  :ideal(ideal) = @deal.pool.crabs[rank].wish else panic("the shy crab has no ideal")
  ideal.open()
}

pub data Score { right_notes: Size, knew_everyone: Bool, first_try: Bool, made_most_moves: Bool }

// A score tells which notes are right, so there's none until the game has ended.
pub fn Game.score(self, notes: [Note]) -> Score? {
  claim (result is not none) == @is_over()
  claim if result is some(score) and @solution() is some(solution) {
    score.knew_everyone == (every rank, ideal in solution.ideals { notes[rank].guess() == ideal })
      and score.right_notes == range_list(0, solution.ideals.size)
        .count(rank => notes[rank].guess() == solution.ideals[rank])
      and score.first_try == (@stage() == :won and @tries.size == 1)
      and score.made_most_moves == (@winning_try()?.move_count() == solution.answer.move_count())
  }

  solution = try @solution()
  var right_notes: Size = 0
  for rank, ideal in solution.ideals {
    invariant right_notes <= rank
    invariant (right_notes == rank)
      == (every seen in 0..rank { notes[seen].guess() == solution.ideals[seen] })

    if notes[rank].guess() == ideal { right_notes += 1 }
  }

  is_won = @stage() == :won
  Score {
    right_notes,
    knew_everyone: right_notes == solution.ideals.size,
    first_try: is_won and @tries.size == 1,
    made_most_moves: is_won and @tries.last()?.move_count() == solution.answer.move_count(),
  }
}

pub fn Score.stars(self) -> Size {
  [@knew_everyone, @first_try, @made_most_moves].count(is_earned => is_earned)
}
