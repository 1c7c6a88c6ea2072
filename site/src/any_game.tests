// Opens the page on a randomly drawn game, and reads it back against the rules, which are proved.
// The other page tests work their answers out by hand, but nearly all of them play the first pool.
import random { Rng }
import test_tabs { BrowserTab, css }
import ./clue
import ./deal { Deal, Level, PoolNumber }
import ./game { Game, Move }
import ./helpers { homes, play, true_ideal }
import ./note { Note }
import ./player { homes_shown, nth, shell_drawn, shells_drawn }
import ./pool { Chain }
import ./quest { Quest }
import ./session { Session }
import ./setup { open_game }
import ./shell { Opening, Shape, Weight }

with test_tabs

const names: List<Text> = ["Mabel", "Otto", "Juno", "Bruno", "Sage", "Coco", "Finn"]

type Ending = still_studying | called | missed_once | won | lost | between_drops | missed_a_pair

// A win is on the second try, unless the first happens to work. A loss may turn out to be a win.
fn moves_for(dealt: Deal, level: Level, study: [Shape], miss: Shape, ending: Ending) -> List<Move> {
  var moves = study.map(dropped => Move.drop(dropped))
  if ending == :still_studying { return moves }
  moves.push(
    if ending is :between_drops | :missed_a_pair { :wait_for_storm } else { :call_shy_crab }
  )
  quest = play(dealt, level, moves).quest else panic("the shy crab was called")
  tries: List<Shape> = match ending {
    :missed_once => [miss]
    :won => [miss, quest.answer.open().first]
    :lost => [miss, miss, miss]
    :between_drops => [quest.answer.open().first]
    :missed_a_pair => [quest.answer.open().first, miss]
    else => []
  }

  moves + tries.map(dropped => Move.drop(dropped))
}

fn any_shape(edit rng: Rng) -> Shape { shell.all_shapes[rng.below(81)] }

// Not every pool has a shell that takes two drops.
fn any_number(level: Level, ending: Ending, edit rng: Rng) -> PoolNumber {
  loop {
    number: PoolNumber = 1 + rng.below(deal.last_number)
    if ending is not :between_drops | :missed_a_pair { return number }
    if Quest.build(Deal(level, number).pool, drop_count: 2) is not none { return number }
  }
}

// Reading a whole page back takes seconds, so this draws one game for each level and ending.
test "the page shows a game as the rules have it, at any level and stage" {
  set_time_limit(120s)
  (level, ending) = (each(Level.all), each(Ending.all))
  var rng = random.stream(Int(ending), Int(level))
  number = any_number(level, ending, edit rng)
  study = List.filled_by(2, _ => any_shape(edit rng))
  miss = any_shape(edit rng)
  guess = any_shape(edit rng)
  dealt = Deal(level, number)
  moves = moves_for(dealt, level, study, miss, ending)
  played = play(dealt, level, moves)
  note = Note { size: guess.size, weight: guess.weight, opening: guess.opening }
  notes = List.filled(level.crab_count, note)
  tab = open_game(Session { level, number, moves, notes, shows_hints: true })

  expect homes_shown(tab) == homes(played.pool())
  expect shells_drawn(tab, ".prop").sorted() == homes(played.pool()).sorted()
  for rank in 0..level.crab_count { expect_card(tab, played, rank, guess) }
  expect tab.count(css(".diary article")) == played.chains().size
  for index, chain in played.chains().reversed() {
    expect_entry(tab, nth(".diary article", index), chain)
  }

  if played.stage() == :rehousing and played.quest is some(quest) {
    keeper = if played.is_between_drops() {
      played.pool().crabs.find_where(crab => crab.home == quest.wanted()) else panic("it's gone")
    } else {
      quest.owner
    }

    expect tab.is_visible("Pip wants {names[keeper]}’s shell")
    expect shell_drawn(tab, ".quest figure") == homes(played.pool())[keeper]
    in_what = if quest.drop_count == 1 { "a chain of" } else { "do it in" }
    expect tab.has_text(css(".bonus"), "{in_what} {quest.most_moves()} moves")
  }

  ideals = List.filled_by(level.crab_count, rank => true_ideal(dealt.pool, rank).label())
  expect tab.texts(css(".truth b")) == if played.is_over() { ideals } else { [] }
  if ending == :between_drops { expect played.is_between_drops() }
  if not played.is_over() { expect_no_unseen_shell(tab, played) }
}

// The claims in app.stet can't follow a secret that has been copied into a plain field, so this
// looks at the page itself, which should name just the shells that the player has met.
fn expect_no_unseen_shell(tab: BrowserTab, played: Game) {
  vacant = played.chains().flat_map(chain => chain.vacancies.map(each => each.shell.shape.label()))
  met = vacant + homes(played.pool()) + tab.texts(css(".preview text"))
  screen = tab.screen()
  labels = shell.all_shapes.map(shape => shape.label())
  expect labels.filter(label => screen.contains(label)) == labels.filter(label => met.has(label))
}

fn expect_card(tab: BrowserTab, played: Game, rank: Size, guess: Shape) {
  card = ".card-{names[rank].lower_ascii()}"
  home = played.pool().crabs[rank].home.shape
  expect tab.texts(css("{card} h3")) == ["{rank + 1}. {names[rank]} in {home.label()}"]
  expect shell_drawn(tab, "{card} .portrait") == home.label()

  // A try that was undone, or a drop, still counts as evidence.
  clues = clue.gather(played.study + played.tries.flat_map(tried => tried.chains()), rank)
  suspects = clue.suspects(home, clues)
  expect tab.texts(css("{card} .choice:not(.ruled-out)")) == choices_left(suspects)
  is_warned = tab.count(css("{card} .conflict")) == 1
  expect is_warned == (not played.is_over() and not suspects.has(guess))

  tab.click(css("{card} summary"))
  expect tab.texts(css("{card} li > span:first-of-type"))
    == clues.map(seen => "{seen.offered.label()} while in {seen.home.label()}")
  expect shells_drawn(tab, "{card} li") == clues.map(seen => seen.offered.label())
  expect tab.count(css("{card} .against")) == clues.count(seen => not seen.allows(guess))
}

fn choices_left(suspects: [Shape]) -> List<Text> {
  sizes = Set.of(suspects.map(suspect => "{suspect.size}"))
  weights = Weight.all.filter(weight => suspects.any(suspect => suspect.weight == weight))
  openings = Opening.all.filter(opening => suspects.any(suspect => suspect.opening == opening))
  sizes.keys() + weights.map(weight => "{weight.name}") + openings.map(each => "{each.name}")
}

fn expect_entry(tab: BrowserTab, entry: Str, chain: Chain) {
  shells = chain.vacancies.map(vacancy => vacancy.shell.shape.label())
  expect tab.texts(css("{entry} .which b")) == shells
  expect shells_drawn(tab, "{entry} .link-in-chain") == shells

  movers =
    chain.movers().map(rank => if rank == chain.after.shy_rank() { "Pip" } else { names[rank] })
  expect tab.texts(css("{entry} .taker")) == movers.map(name => "{name} took it")
  expect tab.texts(css("{entry} .which small")) == ["from you"] + movers.map(name => "from {name}")
}
