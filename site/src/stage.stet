// The pool, the line that says what's happening in it, and the controls.
import ./pool_view { PoolView }
import ./staging
import ./state
import ./storyboard
import ./workbench { Workbench }

live scene = if state.playback is some(now) {
  staging.during(now.chain, now.frame)
} else {
  staging.at_rest(state.seen.pool().crabs)
}

live caption = if state.playback is some(now) {
  storyboard.caption(now.chain, now.frame)
} else {
  prompt()
}

fn prompt() -> Text {
  latest = state.seen.experiments.last()
    else return "Every crab here is in the wrong shell. Make a new one, and drop it in."
  moves = latest.move_count()
  outcome = if moves == 0 {
    "Nobody moved."
  } else {
    "That made {moves.with_noun("move", "moves")}."
  }

  "{outcome} Note what you’ve learned, or try another shell."
}

pub view Stage() {
  <section class="stage" aria-label="Pool">
    <PoolView scene={@scene} preview={if state.can_drop { workbench.draft } else { none }}/>
    <div class="caption" tabindex="-1">
      <p role="status">{@caption}</p>
      if state.playback is not none {
        <button class="small" on.click={state.skip_playback()}>"Skip"</button>
      }
    </div>
    <Workbench/>
  </section>
}
