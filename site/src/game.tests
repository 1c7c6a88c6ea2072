import crc { crc32 }
import ./attempt { graft_attempt }
import ./deal { Level, PoolNumber, graft_deal }
import ./helpers { first_ideals, homes, ladder, notes_of, shape, starting_homes }
import ./pool { graft_chains }
import ./quest { graft_quest }

fn ladder_game(moves: [Str], shell_count: Size = 4) -> Game {
  deal = Deal.from_pool(ladder()) else panic("the ladder has a chain")
  var game = Game(deal, shell_count)
  for move in moves {
    game.play(if move == "call" { :call_shy_crab } else { :drop(shape(move)) })
  }

  game
}

const idle = "9 light slit"

fn right_notes() -> List<Note> {
  notes_of(["8 heavy round", "5 medium round", "2 light oval"])
}

test "the study stops when the shells run out" {
  game = ladder_game([idle, idle, "8 heavy round"], shell_count: 2)
  expect game.stage() == :studying and game.chances_left() == 0
  expect homes(game.pool()) == homes(ladder())
}

test "the task is set in the pool as the study left it" {
  game = ladder_game(["8 heavy round", "call"])
  expect game.stage() == :rehousing and game.chances_left() == 3 and game.undone == 0
  expect homes(game.pool()) == ["8 heavy round", "6 medium round", "3 light oval", "1 light round"]
  expect game.quest?.wanted().shape == shape("6 medium round")
}

test "a failed try is undone, and three of them lose the game" {
  tried = ladder_game(["8 heavy round", "call", "2 light oval"])
  expect tried.tries[0].first.movers() == [2] and tried.chances_left() == 2
  expect homes(tried.pool())[2] == "3 light oval"

  lost = ladder_game(["call", idle, idle, idle, "8 heavy round"])
  expect lost.stage() == :lost and lost.tries.size == 3
  expect lost.score(right_notes())
    == Score { right_notes: 3, knew_everyone: true, first_try: false, made_most_moves: false }
}

test "a win leaves the shy crab in its new home, and nothing more can be played" {
  game = ladder_game(["call", "8 heavy round", idle, "call"])
  expect game.stage() == :won and game.tries.size == 1
  expect homes(game.pool())[3] == "1 heavy slit"
  expect game.score(right_notes())?.stars() == 3
}

test "each star is earned by itself" {
  wrong = notes_of(["8 heavy round", "5 medium oval", "2 light oval"])
  expect ladder_game(["call", "2 light oval"]).score(wrong)
    == Score { right_notes: 2, knew_everyone: false, first_try: true, made_most_moves: false }
  expect ladder_game(["call", idle, idle, "8 heavy round"]).score(wrong)
    == Score { right_notes: 2, knew_everyone: false, first_try: false, made_most_moves: true }
}

test "there's no solution and no score until the game has ended" {
  for unfinished in [ladder_game([]), ladder_game(["call"]), ladder_game(["call", idle, idle])] {
    expect unfinished.solution() is none and unfinished.score(right_notes()) is none
  }

  solution = ladder_game(["call", idle, idle, idle]).solution() else panic("the game was lost")
  expect solution.ideals == ["8 heavy round", "5 medium round", "2 light oval"].map(shape)
  expect solution.answer.first.movers() == [0, 1, 2, 3]
}

test "if everyone is perfectly housed, only as many drops are undone as have to be" {
  game = ladder_game(["8 heavy round", "5 medium round", "2 light oval", idle, "call"])
  expect game.undone == 2
  expect homes(game.pool()) == ["8 heavy round", "5 medium round", "3 light oval", "1 light round"]
}

test "any game can be won, on any try" (
  level: Level,
  number: PoolNumber,
  drops: List<Shape>,
  misses: (Shape, Shape),
) {
  var game = Game(Deal(level, number), level.shell_count)
  for dropped in drops { game.play(:drop(dropped)) }
  studied = game.pool()
  game.play(:call_shy_crab)
  expect (game.undone == 0) == (homes(game.pool()) == homes(studied))

  quest = game.quest else panic("the shy crab was called")
  for dropped in [misses.0, misses.1, quest.answer.open().first] { game.play(:drop(dropped)) }
  expect game.stage() == :won and game.pool().shy_crab().home == quest.wanted()
}

fn storm_game(number: PoolNumber, tries: [Str]) -> Game {
  var game = Game(Deal(:shallows, number), 6)
  game.play(:drop(shape("5 medium oval")))
  game.play(:wait_for_storm)
  for label in tries { game.play(:drop(shape(label))) }
  game
}

test "the storm undoes the study and keeps its chains, and there's no calling Pip after it" {
  var game = storm_game(1, [])
  game.play(:call_shy_crab)
  expect homes(game.pool()) == starting_homes and game.undone == 1 and game.chains().size == 1
  expect game.quest?.drop_count == 2 and game.chances_left() == 3
}

test "there's no storm once Pip has been called" {
  var game = ladder_game(["8 heavy round", "call"])
  game.play(:wait_for_storm)
  expect not game.had_storm and game.undone == 0
}

test "a try's first drop stands until its second has failed, and then both are undone" {
  between = storm_game(1, ["4 heavy oval"])
  expect between.is_between_drops() and between.chances_left() == 3
  expect homes(between.pool())[3] == "2 heavy slit"

  failed = storm_game(1, ["4 heavy oval", "5 medium oval"])
  expect not failed.is_between_drops() and failed.chances_left() == 2
  expect homes(failed.pool()) == starting_homes and failed.chains().size == 3
}

test "a drop that moves nobody counts, and the sixth loses the game" {
  for count in 0..6 {
    expect storm_game(1, List.filled(count, idle)).stage() == :rehousing
  }

  expect storm_game(1, List.filled(6, idle)).stage() == :lost
  expect storm_game(1, List.filled(7, idle)).chains().size == 1 + 6
}

test "in a storm the stars go by tries, and by the moves of both chains" {
  notes = notes_of(first_ideals)
  expect storm_game(1, ["3 medium slit", "4 heavy oval"]).score(notes)?.stars() == 3
  expect storm_game(1, ["4 heavy oval", "3 medium slit"]).score(notes)
    == Score { right_notes: 4, knew_everyone: true, first_try: true, made_most_moves: false }
  expect storm_game(1, [idle, idle, "3 medium slit", "4 heavy oval"]).score(notes)
    == Score { right_notes: 4, knew_everyone: true, first_try: false, made_most_moves: true }
}

test "if no shell takes two drops, the storm's task is the pool's own, and a try is one drop" {
  game = storm_game(2, [idle, "6 medium oval"])
  expect game.had_storm and game.quest?.drop_count == 1 and game.quest?.most_moves() == 6
  expect game.stage() == :won and game.tries.size == 2
}

test "any storm can be won on the last try, and never in fewer drops than a try has" (
  level: Level,
  number: PoolNumber,
  drops: List<Shape>,
  miss: Shape,
) {
  dealt = Deal(level, number)
  var game = Game(dealt, level.shell_count)
  for dropped in drops { game.play(:drop(dropped)) }
  game.play(:wait_for_storm)
  expect homes(game.pool()) == homes(dealt.pool)

  quest = game.quest else panic("the storm has come")
  for _ in 0..2 * quest.drop_count { game.play(:drop(miss)) }
  if game.is_over() { return }
  game.play(:drop(quest.answer.open().first))
  if quest.answer.open().second is some(second) {
    expect game.stage() == :rehousing
    game.play(:drop(second))
  }

  expect game.stage() == :won and game.pool().shy_crab().home == quest.wanted()
}

// A save holds only the moves, so the task that follows a study must never change either. Every
// other game here drops the crabs' ideals, which can house them so well that drops are undone.
test "a study leads to the task that it always has" {
  var sum: u32 = 0, rewound = 0
  for level in Level.all {
    for number in 1..=200 {
      var game = Game(Deal(level, number), level.shell_count)
      for turn in 0..number % 8 {
        game.play(
          :drop(
            if number % 2 == 0 {
              shell.all_shapes[(number * 7 + turn * 31) % 81]
            } else {
              game.ideal_of(turn % level.crab_count)
            }
          )
        )
      }

      game.play(:call_shy_crab)
      quest = game.quest else panic("the shy crab was called")
      sum = crc32(sum, "{homes(game.pool()).join(", ")}: {quest.owner} {quest.most_moves()}. ")
      if game.undone > 0 { rewound += 1 }
    }
  }

  expect (sum, rewound) == (2_399_286_087, 77)
}

// A save doesn't hold the storm's task either.
test "a storm sets the task that it always has" {
  set_time_limit(120s)
  var sum: u32 = 0, pairs = 0
  for level in Level.all {
    for number in 1..=200 {
      var game = Game(Deal(level, number), level.shell_count)
      game.play(:wait_for_storm)
      quest = game.quest else panic("the storm has come")
      sum = crc32(sum, "{quest.owner} {quest.drop_count} {quest.most_moves()}. ")
      if quest.drop_count == 2 { pairs += 1 }
    }
  }

  expect (sum, pairs) == (9_178_818, 531)
}

pub fn graft_game(game: Game, twin: Game) -> Game {
  Game {
    ..game,
    deal: graft_deal(game.deal, twin.deal),
    study: graft_chains(game.study, twin.study),
    quest: game.quest.map(
      quest => graft_quest(quest, twin.quest else panic("its twin has no task"))
    ),
    tries: List.filled_by(
      game.tries.size,
      turn => graft_attempt(game.tries[turn], twin.tries[turn]),
    ),
  }
}
