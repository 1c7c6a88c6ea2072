// Where each crab and shell is drawn, between drops and in each frame of a chain.
import math { tau }
import ./cast { Character }
import ./crab { Crab, Reaction }
import ./pool { Chain }
import ./shell { Shell }
import ./storyboard { Frame, Shot }

pub data Spot { x: Int, y: Int, faces_left: Bool = false }

// A vacant shell lies here.
pub const middle = Spot { x: 480, y: 322 }

// An ellipse around the middle, given by its two radii.
data Ring { across: F64, down: F64 }

const perches = Ring { across: 362.0, down: 208.0 }
const inspecting_ring = Ring { across: 258.0, down: 156.0 }

// A pool of more crabs than this has no room on that ring for all their speech bubbles.
const most_on_the_ring = 5

// How far to one side of a shell its taker stands.
const swapping_gap = 138

pub type Mood = resting | hiding | busy | cheering

pub data Actor {
  key rank: Size,
  who: Character,
  home: Shell,
  spot: Spot,
  mood: Mood,
  says: Reaction? = none,
}

pub type PropState = worn | landing | vacant | leaving

pub data Prop { shell: Shell, spot: Spot, state: PropState }

pub data Scene {
  actors: List<Actor>,
  vacant: Prop? = none,
  wanted_id: Int? = none,
  has_wave: Bool = false,
  has_storm: Bool = false,
}

// The crabs go clockwise by rank, with the shy one at the lower right.
fn place_on(ring: Ring, rank: Size, actor_count: Size) -> Spot {
  angle = tau * (0.125 + F64(rank + 1) / F64(actor_count))
  x = (F64(middle.x) + ring.across * angle.cos()).to_int_clamped(0, 960)
  y = (F64(middle.y) + ring.down * angle.sin()).to_int_clamped(0, 600)
  Spot { x, y, faces_left: x > middle.x }
}

// In a crowded pool the crabs stay farther apart, so that no bubble covers a neighbor. Each comes
// the same way up or down from its perch, which keeps the room for a bubble between two rows.
fn inspecting_spot(rank: Size, actor_count: Size) -> Spot {
  if actor_count <= most_on_the_ring { return place_on(inspecting_ring, rank, actor_count) }
  var spot = place_on(Ring { ..perches, across: 302.0 }, rank, actor_count)
  spot.y += (middle.y - spot.y).clamp(-20, 20)
  spot
}

pub fn at_rest(crabs: [Crab]) -> Scene {
  actors = List.filled_by(crabs.size, rank => Actor {
    rank,
    who: cast.at(rank, crabs.size - 1),
    home: crabs[rank].home,
    spot: place_on(perches, rank, crabs.size),
    mood: resting_mood(crabs[rank]),
  })

  wanted_id = if crabs.last()?.wish is some(:one_shell(id)) { some(id) } else { none }
  Scene { actors, wanted_id }
}

fn resting_mood(crab: Crab) -> Mood {
  match crab.wish {
    :hiding => :hiding
    :one_shell(id) if id == crab.home.id => :cheering
    else => :resting
  }
}

pub fn scene_of(shot: Shot) -> Scene {
  match shot {
    :of_chain(chain, frame) => during(chain, frame)
    :wave(pool) => Scene { ..at_rest(pool.crabs), has_wave: true }
    :storm_gathers(pool) => Scene { ..at_rest(pool.crabs), has_storm: true }
    :storm_breaks(pool) => Scene { ..at_rest(pool.crabs), has_wave: true, has_storm: true }
  }
}

fn during(chain: Chain, frame: Frame) -> Scene {
  // Once the taker has moved in, the pool is as the next vacancy finds it.
  shown = chain.vacancies[if frame.beat == :swapped { frame.step + 1 } else { frame.step }]
  state: PropState = match frame.beat {
    :lands => :landing
    :washed_away => :leaving
    else => :vacant
  }

  var scene = at_rest(shown.crabs)
  scene.vacant = Prop { shell: shown.shell, spot: middle, state }
  for edit actor in scene.actors { direct(edit actor, chain, frame) }
  scene
}

fn direct(edit actor: Actor, chain: Chain, frame: Frame) {
  reaction = storyboard.reaction_at(chain, frame.step, actor.rank)
  is_taker = chain.vacancies[frame.step].taker == actor.rank
  match frame.beat {
    :claimed | :swapped if is_taker => {
      actor.spot.x = middle.x + (if actor.spot.faces_left { swapping_gap } else { -swapping_gap })
      actor.spot.y = middle.y
      actor.mood = if frame.beat == :swapped { :cheering } else { :busy }
    }
    :inspected if reaction != :stays_away => {
      actor.spot = inspecting_spot(actor.rank, chain.after.crabs.size)
      actor.mood = :busy
      actor.says = reaction
    }
    else => return
  }
}

// Shells keep one order as they change hands, so that the browser can slide each to its new place.
pub fn Scene.props(self) -> List<Prop> {
  var props = @actors.map(actor => Prop { shell: actor.home, spot: actor.spot, state: :worn })
  if @vacant is some(prop) { props.push(prop) }
  props.sorted_by(prop => prop.shell.id)
}
