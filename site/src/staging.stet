// Where each crab and shell is drawn, between drops and in each frame of a chain.
import math { tau }
import ./cast { Character }
import ./crab { Crab, Reaction }
import ./pool { Chain }
import ./shell { Shell }
import ./storyboard { Frame }

pub data Spot { x: Int, y: Int, faces_left: Bool = false }

// A vacant shell lies here.
pub const middle = Spot { x: 480, y: 335 }

// These are fractions of the way out from the middle to a crab's perch.
const inspecting_distance = 0.64
const swapping_distance = 0.36

pub type Mood = resting | busy | cheering

pub data Actor {
  key rank: Size,
  who: Character,
  home: Shell,
  spot: Spot,
  mood: Mood = :resting,
  says: Reaction? = none,
}

pub type PropState = worn | landing | vacant | leaving

pub data Prop { shell: Shell, spot: Spot, state: PropState }

pub data Scene { actors: List<Actor>, vacant: Prop? = none }

// The crabs sit around an ellipse, clockwise by rank, with the shy one at the lower right.
pub fn around(rank: Size, crab_count: Size, distance: F64 = 1.0) -> Spot {
  angle = tau * (0.125 + F64(rank + 1) / F64(crab_count))
  x = (F64(middle.x) + 355.0 * distance * angle.cos()).to_int_clamped(0, 960)
  y = (F64(middle.y) + 205.0 * distance * angle.sin()).to_int_clamped(0, 600)
  Spot { x, y, faces_left: x > middle.x }
}

pub fn at_rest(crabs: [Crab]) -> Scene {
  actors = List.filled_by(crabs.size, rank => Actor {
    rank,
    who: cast.at(rank, crabs.size - 1),
    home: crabs[rank].home,
    spot: around(rank, crabs.size),
  })

  Scene { actors }
}

pub fn during(chain: Chain, frame: Frame) -> Scene {
  // Once the taker has moved in, the pool is as the next vacancy finds it.
  shown = chain.vacancies[if frame.beat == :swapped { frame.step + 1 } else { frame.step }]
  state: PropState = match frame.beat {
    :lands => :landing
    :washed_away => :leaving
    else => :vacant
  }

  var scene = at_rest(shown.crabs)
  scene.vacant = Prop { shell: shown.shell, spot: middle, state }
  for edit actor in scene.actors { direct(edit actor, chain, frame) }
  scene
}

fn direct(edit actor: Actor, chain: Chain, frame: Frame) {
  crab_count = chain.after.crabs.size
  reaction = storyboard.reaction_at(chain, frame.step, actor.rank)
  is_taker = chain.vacancies[frame.step].taker == actor.rank
  match frame.beat {
    :claimed | :swapped if is_taker => {
      actor.spot = around(actor.rank, crab_count, distance: swapping_distance)
      actor.mood = if frame.beat == :swapped { :cheering } else { :busy }
    }
    :inspected if reaction != :stays_away => {
      actor.spot = around(actor.rank, crab_count, distance: inspecting_distance)
      actor.mood = :busy
      actor.says = reaction
    }
    else => return
  }
}

// Shells keep one order as they change hands, so that the browser can slide each to its new place.
pub fn Scene.props(self) -> List<Prop> {
  var props = @actors.map(actor => Prop { shell: actor.home, spot: actor.spot, state: :worn })
  if @vacant is some(prop) { props.push(prop) }
  props.sorted_by(prop => prop.shell.id)
}
