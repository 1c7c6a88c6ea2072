// Twins are two games whose crabs want different things, but that have looked the same so far.
//
// The compiler keeps the page from opening or comparing a secret, so it can only tell twins apart
// by something that has been left in the open. These tests look for that in the whole of a game,
// including any field that's added later, and whether or not the page shows it yet.
import random { Rng }
import ./attempt { Plan }
import ./clue { Clue }
import ./deal { Deal, Level }
import ./game { Game, Move, graft_game }
import ./helpers { homes, play, true_ideal }
import ./pool { Pool, Resident }
import ./shell { Shape, all_shapes }

// All that a player is meant to know. Adding to this lets the page give that much more away.
data Look { homes: List<Text>, clues: List<List<Clue>>, task: (Size, Int, Int, Size)? }

fn look_of(played: Game) -> Look {
  Look {
    homes: homes(played.pool()),
    clues: List.filled_by(played.pool().crabs.size, rank => clue.gather(played.chains(), rank)),
    task: played.quest.map(
      quest => (quest.owner, Int(quest.drop_count), quest.most_moves(), played.undone)
    ),
  }
}

// The same homes, with another ideal for one crab.
fn redeal(dealt: Deal, rank: Size, ideal: Shape) -> Deal? {
  residents = List.filled_by(dealt.pool.shy_rank(), each => Resident {
    ideal: if each == rank { ideal } else { true_ideal(dealt.pool, each) },
    home: dealt.pool.crabs[each].home.shape,
  })

  Deal.from_pool(Pool(residents))
}

// Every twin that differs in one crab's ideal. A game that has ended has none.
fn twins_of(dealt: Deal, level: Level, moves: [Move]) -> List<Game> {
  played = play(dealt, level, moves)
  look = look_of(played)
  var twins = List<Game>()
  if played.is_over() { return twins }
  for rank in 0..level.crab_count {
    for ideal in clue.suspects(dealt.pool.crabs[rank].home.shape, look.clues[rank]) {
      if ideal == true_ideal(dealt.pool, rank) { continue }
      twin = play(redeal(dealt, rank, ideal) else continue, level, moves)
      if look_of(twin) == look { twins.push(twin) }
    }
  }

  twins
}

// A game with each of its twins. Few of those have another answer, and a try might tell how near to
// the answer it came, so for each such answer this also has the twins that every next try leaves.
fn twin_pairs(dealt: Deal, level: Level, moves: [Move]) -> List<(Game, Game)> {
  played = play(dealt, level, moves)
  var pairs = List<(Game, Game)>(), answers = Set.of([answer_of(played)])
  for twin in twins_of(dealt, level, moves) {
    pairs.push((played, twin))
    if not answers.add(answer_of(twin)) { continue }
    for dropped in all_shapes {
      var tried = played, twin_tried = twin
      tried.play(:drop(dropped))
      twin_tried.play(:drop(dropped))
      if not tried.is_over() and look_of(tried) == look_of(twin_tried) {
        pairs.push((tried, twin_tried))
      }
    }
  }

  pairs
}

fn answer_of(played: Game) -> Plan? { played.quest?.answer.open() }

// The ideals and the answer, which a twin has to differ in if it's to show anything.
fn secrets_of(played: Game) -> List<Shape> {
  crabs = played.pool()
  ideals = List.filled_by(crabs.shy_rank(), rank => true_ideal(crabs, rank))
  answer = answer_of(played) else return ideals
  ideals + [answer.first, answer.second else answer.first]
}

type Point = in_the_study | at_the_task | after_misses | in_a_storm

fn any_drops(edit rng: Rng, count: Size) -> List<Move> {
  List.filled_by(count, _ => Move.drop(all_shapes[rng.below(81)]))
}

// One study in five drops the crabs' ideals, which can house them so well that drops are undone.
fn moves_until(point: Point, dealt: Deal, round: Size, edit rng: Rng) -> List<Move> {
  study = if round % 5 == 4 {
    List.filled_by(dealt.pool.shy_rank(), rank => Move.drop(true_ideal(dealt.pool, rank)))
  } else {
    any_drops(edit rng, round % 5)
  }

  match point {
    :in_the_study => study
    :at_the_task => study + [:call_shy_crab]
    :after_misses => study + [:call_shy_crab] + any_drops(edit rng, 1 + round % 2)
    :in_a_storm => study + [:wait_for_storm] + any_drops(edit rng, round % 4)
  }
}

test "a game that's given its twin's secrets is that twin, in every field" {
  set_time_limit(5m)
  (level, point) = (each(Level.all), each(Point.all))
  var rng = random.stream(Int(point), Int(level)), secrets = List<(List<Shape>, List<Shape>)>()
  for round in 0..30 {
    dealt = Deal(level, 1 + rng.below(deal.last_number))
    pairs = twin_pairs(dealt, level, moves_until(point, dealt, round, edit rng))
    grafted = pairs.map(((played, twin)) => graft_game(played, twin))

    // Only a claim can compare what holds a secret. This one is checked as the test runs.
    claim every index, pair in pairs { grafted[index] == pair.1 }
    secrets.append(pairs.map(((played, twin)) => (secrets_of(played), secrets_of(twin))))
  }

  // Each part of each secret differed between some twins, so a copy of it would have shown.
  for at in 0..level.crab_count + (if point == :in_the_study { 0 } else { 2 }) {
    expect secrets.any(((a, b)) => a[at].size != b[at].size)
    expect secrets.any(((a, b)) => a[at].weight != b[at].weight)
    expect secrets.any(((a, b)) => a[at].opening != b[at].opening)
  }
}
