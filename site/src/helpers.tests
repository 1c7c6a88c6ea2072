import ./crab { Crab }
import ./deal { Deal, Level }
import ./game { Game, Move }
import ./note { Note }
import ./pool { Chain, Pool, Resident }
import ./secret { Secret }
import ./shell { Shape, Shell }

// Most tests play Shallows #1. These are its crabs' ideals and homes, from Mabel down. Pip has a
// home and no ideal.
pub const first_ideals: List<Str> = [
  "4 heavy oval", "4 medium round", "6 heavy round", "3 medium slit",
]

pub const starting_homes: List<Text> = [
  "2 heavy slit", "6 medium slit", "5 medium slit", "3 light round", "1 light round",
]

// Reads a shape as the page writes it, such as "5 light oval".
pub fn shape(label: Str) -> Shape {
  shell.all_shapes.first_where(each => each.label() == label) else panic("no shape is {label}")
}

pub fn crab_with(ideal: Str, home: Str, id: Int = 0) -> Crab {
  Crab { wish: :ideal(Secret(shape(ideal))), home: Shell { id, shape: shape(home) } }
}

// Each resident is given as its ideal and then its home, from the highest rank down.
pub fn pool_of(residents: [(Str, Str)]) -> Pool {
  Pool(residents.map(((ideal, home)) => Resident { ideal: shape(ideal), home: shape(home) }))
}

// Each crab here would like the home of the crab above it, so a good shell for the first one moves
// all three.
pub fn ladder() -> Pool {
  pool_of([
    ("8 heavy round", "6 medium round"),
    ("5 medium round", "3 light oval"),
    ("2 light oval", "1 heavy slit"),
  ])
}

pub fn homes(pool: Pool) -> List<Text> { pool.crabs.map(crab => crab.home.shape.label()) }

// The shell that nobody wanted, which the tide takes away.
pub fn leftover_of(chain: Chain) -> Shell { chain.vacancies[chain.vacancies.size - 1].shell }

pub fn true_ideal(pool: Pool, rank: Size) -> Shape {
  :ideal(ideal) = pool.crabs[rank].wish else panic("the shy crab has no ideal")
  ideal.open()
}

// What holds a secret has no `==`, so tests compare these, which have every part of it in the open.
pub fn open_crabs(crabs: [Crab]) -> List<(Text, Shell)> {
  crabs.map(crab => {
    wish = match crab.wish {
      :ideal(ideal) => ideal.open().label()
      :hiding => "hiding"
      :one_shell(id) => "shell {id}"
    }

    (wish, crab.home)
  })
}

pub fn open_pool(pool: Pool) -> (List<(Text, Shell)>, Int) {
  (open_crabs(pool.crabs), pool.next_id)
}

pub fn notes_of(labels: [Str]) -> List<Note> {
  labels.map(label => {
    Shape { size, weight, opening } = shape(label)
    Note { size, weight, opening }
  })
}

pub fn play(dealt: Deal, level: Level, moves: [Move]) -> Game {
  var played = Game(dealt, level.shell_count)
  for move in moves { played.play(move) }
  played
}

// Each `graft_` helper gives a value its twin's secrets, and leaves every other field as it is (see
// twins.tests). A type's helper is in its own test file, since only that can write its fields.
// Each secret is opened and wrapped again, so that making it a plain field doesn't compile.
pub fn graft_crabs(crabs: [Crab], twins: [Crab]) -> List<Crab> {
  List.filled_by(crabs.size, rank => match (crabs[rank].wish, twins[rank].wish) {
    (:ideal(_), :ideal(secret)) => Crab { ..crabs[rank], wish: :ideal(Secret(secret.open())) }
    else => crabs[rank]
  })
}
