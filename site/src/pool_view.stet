// The picture of the pool. It only says where things are, and CSS transitions move them there.
import ./art { CrabArt, ShellArt }
import ./scenery
import ./shell { Shape }
import ./staging { Actor, Prop, Scene, Spot }
import ./storyboard

// `preview` is the shell that's about to be dropped.
pub view PoolView(scene: Scene, preview: Shape?) {
  <svg class="pool" viewBox="0 0 960 600" role="img" aria-label="The rock pool">
    <scenery.Seabed/>
    if preview is some(shape) { <Preview shape={shape}/> }
    for prop in scene.props() key prop.shell.id {
      <Shell prop={prop} is_wanted={scene.wanted_id == prop.shell.id}/>
    }
    for actor in scene.actors { <Crab actor={actor}/> }
    if scene.vacant is some(prop) {
      <Placed spot={prop.spot}>
        <text class="vacant-label" y="24">{prop.shell.shape.label()}</text>
      </Placed>
    }
    // Speech comes last, so that nothing is drawn over it.
    for actor in scene.actors { <Speech actor={actor}/> }
    if scene.has_wave { <scenery.Wave/> }
    if scene.has_storm { <scenery.Storm/> }
  </svg>
}

view Placed(spot: Spot, children: view(), ...g) {
  <g class="placed" style.transform="translate({spot.x}px, {spot.y}px)" ...>children()</g>
}

view Facing(spot: Spot, children: view()) {
  <g class="facing" class.left={spot.faces_left}>children()</g>
}

view Preview(shape: Shape) {
  <Placed spot={staging.middle} class="preview">
    <ellipse class="landing-spot" rx="62" ry="15"/>
    <g class="hovering"><Facing spot={staging.middle}><ShellArt shape={shape}/></Facing></g>
    <text class="vacant-label" y="38">{shape.label()}</text>
  </Placed>
}

view Shell(prop: Prop, is_wanted: Bool) {
  <Placed spot={prop.spot} class="prop prop-{prop.state.name}">
    if is_wanted { <Glow shape={prop.shell.shape}/> }
    if prop.state == :landing { <ellipse class="splash" rx="150" ry="46"/> }
    <ellipse class="shadow" rx={56.0 * art.shell_scale(prop.shell.shape)} ry="7"/>
    <g class="lift"><Facing spot={prop.spot}><ShellArt shape={prop.shell.shape}/></Facing></g>
  </Placed>
}

// This marks the shell that the shy crab wants, wherever it goes.
view Glow(shape: Shape) {
  <g class="glow" transform="scale({art.shell_scale(shape) + 0.15})">
    <circle cy="-42" r="66"/>
    <path d="M-62-96l4 11 11 4-11 4-4 11-4-11-11-4 11-4zM56-102l3 8 8 3-8 3-3 8-3-8-8-3 8-3z"/>
  </g>
}

view Crab(actor: Actor) {
  <Placed
    spot={actor.spot}
    class="crab crab-{actor.who.name} mood-{actor.mood.name}"
    style.--phase="{actor.rank * 1300}ms"
  >
    <Facing spot={actor.spot}>
      <ellipse class="shadow" cx="36" rx="30" ry="5"/>
      <CrabArt who={actor.who}/>
    </Facing>
    if actor.mood == :hiding { <scenery.Thicket/> }
    <g class="tag" class.covered={actor.says is not none}>
      <text class="name" y="26">"{actor.rank + 1}. {actor.who.title}"</text>
      <text class="home" y="44">{actor.home.shape.label()}</text>
    </g>
    if actor.mood == :cheering {
      <path class="heart" d="M0-72C-26-90-10-108 0-94C10-108 26-90 0-72z"/>
    }
  </Placed>
}

// A crab's words take the place of its name tag, since a full pool has no room for both.
view Speech(actor: Actor) {
  reaction = actor.says else return
  words = storyboard.words_for(reaction)
  half_width = 12 + words.char_count() * 9 / 2

  <Placed spot={actor.spot}>
    <g class="speech speech-{actor.who.name}" class.eager={reaction == :wants}>
      <rect x={-half_width} y="8" width={half_width * 2} height="42" rx="12"/>
      <path d="M-8 9L0-2 8 9z"/>
      <text class="speaker" y="24">"{actor.rank + 1}. {actor.who.title}"</text>
      <text class="words" y="42">{words}</text>
    </g>
  </Placed>
}
