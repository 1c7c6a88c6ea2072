// Where each crab and shell is drawn.
import math { tau }
import ./cast { Character }
import ./crab { Crab }
import ./shell { Shell }

pub data Spot { x: Int, y: Int, faces_left: Bool = false }

// A vacant shell lies here.
pub const middle = Spot { x: 480, y: 335 }

pub data Actor { key rank: Size, who: Character, home: Shell, spot: Spot }

pub data Prop { shell: Shell, spot: Spot }

pub data Scene { actors: List<Actor> }

// The crabs sit around an ellipse, clockwise by rank, with the shy one at the lower right.
// `distance` is 1 at a crab's own perch, and 0 in the middle.
pub fn around(rank: Size, crab_count: Size, distance: F64) -> Spot {
  angle = tau * (0.125 + F64(rank + 1) / F64(crab_count))
  x = (F64(middle.x) + 355.0 * distance * angle.cos()).to_int_clamped(0, 960)
  y = (F64(middle.y) + 205.0 * distance * angle.sin()).to_int_clamped(0, 600)
  Spot { x, y, faces_left: x > middle.x }
}

pub fn at_rest(crabs: [Crab]) -> Scene {
  actors = List.filled_by(crabs.size, rank => Actor {
    rank,
    who: cast.at(rank, crabs.size - 1),
    home: crabs[rank].home,
    spot: around(rank, crabs.size, 1.0),
  })

  Scene { actors }
}

// Shells keep one order as they change hands, so that the browser can slide each to its new place.
pub fn Scene.props(self) -> List<Prop> {
  @actors
    .map(actor => Prop { shell: actor.home, spot: actor.spot })
    .sorted_by(prop => prop.shell.id)
}
