// The picture of the pool.
import ./art { CrabArt, ShellArt }
import ./scenery
import ./staging { Actor, Scene, Spot }

pub view PoolView(scene: Scene) {
  <svg class="pool" viewBox="0 0 960 600" role="img" aria-label="The rock pool">
    <scenery.Seabed/>
    for prop in scene.props() key prop.shell.id {
      <Placed spot={prop.spot} class="prop">
        <Facing spot={prop.spot}>
          <ellipse class="shadow" rx={52.0 * art.shell_scale(prop.shell.shape)} ry="7"/>
          <ShellArt shape={prop.shell.shape}/>
        </Facing>
      </Placed>
    }
    for actor in scene.actors { <Crab actor={actor}/> }
  </svg>
}

view Placed(spot: Spot, children: view(), ...g) {
  <g class="placed" style.transform="translate({spot.x}px, {spot.y}px)" ...>children()</g>
}

view Facing(spot: Spot, children: view()) {
  <g class="facing" class.left={spot.faces_left}>children()</g>
}

view Crab(actor: Actor) {
  <Placed
    spot={actor.spot}
    class="crab crab-{actor.who.name}"
    style.--phase="{actor.rank * 1300}ms"
  >
    <Facing spot={actor.spot}>
      <ellipse class="shadow" cx="30" rx="30" ry="5"/>
      <CrabArt who={actor.who}/>
    </Facing>
    <g class="tag">
      <text class="name" y="26">"{actor.rank + 1}. {actor.who.title}"</text>
      <text class="home" y="44">{actor.home.shape.label()}</text>
    </g>
  </Placed>
}
