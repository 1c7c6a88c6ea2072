import ./clue
import ./deal { Deal, Level, PoolNumber }
import ./helpers { ladder, shape }
import ./shell { Shape }

test "every frame draws one shell on each crab, and one that's empty" (
  level: Level,
  number: PoolNumber,
  dropped: Shape,
) {
  chain = Deal(level, number).pool.offer(dropped)
  for frame in storyboard.frames(chain) {
    scene = during(chain, frame)
    props = scene.props()
    expect props.size == level.crab_count + 2
    expect Set.of(props.map(prop => prop.shell.id)).size == props.size
    for actor in scene.actors {
      expect props.filter(prop => prop.spot == actor.spot).map(prop => prop.shell) == [actor.home]
    }
  }
}

fn distance_from_middle(actor: Actor) -> Int {
  (actor.spot.x - middle.x).abs() + (actor.spot.y - middle.y).abs()
}

test "only the crabs that inspect a shell walk up to it" {
  chain = ladder().offer(shape("7 heavy round"))
  resting = at_rest(ladder().crabs).actors
  inspecting = during(chain, Frame { step: 0, beat: :inspected }).actors
  has_come = List.filled_by(4, rank => {
    distance_from_middle(inspecting[rank]) < distance_from_middle(resting[rank])
  })

  expect has_come == [true, true, false, false]
}

// The notebook's clues count as seen, so the pool has to show each of them, and no others.
test "a crab says just what its clue says, or stays on its perch" (
  level: Level,
  number: PoolNumber,
  dropped: Shape,
) {
  chain = Deal(level, number).pool.offer(dropped)
  for step, vacancy in chain.vacancies {
    expect storyboard.frames(chain).has(Frame { step, beat: :inspected })
    perched = at_rest(vacancy.crabs).actors
    for actor in during(chain, Frame { step, beat: :inspected }).actors {
      reaction = clue.at_step(chain, step, actor.rank)?.reaction else :stays_away
      if reaction == :stays_away {
        expect actor == perched[actor.rank]
      } else {
        expect actor.says == reaction and actor.spot != perched[actor.rank].spot
      }
    }
  }
}

// A part of the picture, in the pool's own units.
data Area { left: Int, top: Int, right: Int, bottom: Int }

fn Area.overlaps(self, other: Area) -> Bool {
  @left < other.right and other.left < @right and @top < other.bottom and other.top < @bottom
}

fn around(spot: Spot, half_width: Int, top: Int, bottom: Int) -> Area {
  Area {
    left: spot.x - half_width,
    top: spot.y + top,
    right: spot.x + half_width,
    bottom: spot.y + bottom,
  }
}

// These are as large as they're ever drawn, which for a bubble is "Opening too narrow" on a phone.
// bubbles.tests measures the real ones, but can't have every crab say that.
fn bubble_at(spot: Spot) -> Area { around(spot, 126, 10, 68) }
fn tag_at(spot: Spot) -> Area { around(spot, 72, 0, 49) }

fn face_at(spot: Spot) -> Area {
  around(Spot { x: spot.x + (if spot.faces_left { -34 } else { 34 }), y: spot.y }, 22, -56, -5)
}

test "whoever inspects a shell, there's room for the longest words from each" {
  count = each(Level.all).crab_count + 1
  for speaker in 0..count {
    bubble = bubble_at(inspecting_spot(speaker, count))
    expect bubble.left >= 0 and bubble.right <= 960 and bubble.bottom <= 600
    expect not bubble.overlaps(around(middle, 105, 0, 32))
    for other in 0..count {
      if other == speaker { continue }
      (perch, near) = (place_on(perches, other, count), inspecting_spot(other, count))
      for area in [face_at(perch), tag_at(perch), face_at(near), bubble_at(near)] {
        expect not bubble.overlaps(area)
      }
    }
  }
}
