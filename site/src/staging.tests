import ./deal { Deal, Level, PoolNumber }
import ./shell { Shape }

test "every frame draws one shell on each crab, and one that's empty" (
  level: Level,
  number: PoolNumber,
  dropped: Shape,
) {
  chain = Deal(level, number).pool.offer(dropped)
  for frame in storyboard.frames(chain) {
    scene = during(chain, frame)
    props = scene.props()
    expect props.size == level.crab_count + 2
    expect Set.of(props.map(prop => prop.shell.id)).size == props.size
    for actor in scene.actors {
      expect props.filter(prop => prop.spot == actor.spot).map(prop => prop.shell) == [actor.home]
    }
  }
}
