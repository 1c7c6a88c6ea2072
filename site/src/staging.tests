import ./clue
import ./deal { Deal, Level, PoolNumber }
import ./helpers { ladder, shape }
import ./shell { Shape }

test "every frame draws one shell on each crab, and one that's empty" (
  level: Level,
  number: PoolNumber,
  dropped: Shape,
) {
  chain = Deal(level, number).pool.offer(dropped)
  for frame in storyboard.frames(chain) {
    scene = during(chain, frame)
    props = scene.props()
    expect props.size == level.crab_count + 2
    expect Set.of(props.map(prop => prop.shell.id)).size == props.size
    for actor in scene.actors {
      expect props.filter(prop => prop.spot == actor.spot).map(prop => prop.shell) == [actor.home]
    }
  }
}

fn distance_from_middle(actor: Actor) -> Int {
  (actor.spot.x - middle.x).abs() + (actor.spot.y - middle.y).abs()
}

test "only the crabs that inspect a shell walk up to it" {
  chain = ladder().offer(shape("7 heavy round"))
  resting = at_rest(ladder().crabs).actors
  inspecting = during(chain, Frame { step: 0, beat: :inspected }).actors
  has_come = List.filled_by(4, rank => {
    distance_from_middle(inspecting[rank]) < distance_from_middle(resting[rank])
  })

  expect has_come == [true, true, false, false]
}

// The notebook's clues count as seen, so the pool has to show each of them, and no others.
test "a crab says just what its clue says, or stays on its perch" (
  level: Level,
  number: PoolNumber,
  dropped: Shape,
) {
  chain = Deal(level, number).pool.offer(dropped)
  for step, vacancy in chain.vacancies {
    expect storyboard.frames(chain).has(Frame { step, beat: :inspected })
    perched = at_rest(vacancy.crabs).actors
    for actor in during(chain, Frame { step, beat: :inspected }).actors {
      reaction = clue.at_step(chain, step, actor.rank)?.reaction else :stays_away
      if reaction == :stays_away {
        expect actor == perched[actor.rank]
      } else {
        expect actor.says == reaction and actor.spot != perched[actor.rank].spot
      }
    }
  }
}
