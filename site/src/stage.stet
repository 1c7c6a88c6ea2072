// The pool, the line that says what's happening in it, and the controls.
import ./forecast { DropForecast }
import ./game
import ./outcome { Outcome }
import ./planner { Planner }
import ./pool_view { PoolView }
import ./projector
import ./staging
import ./state
import ./workbench { Workbench }

live scene = if projector.shot is some(shot) {
  staging.scene_of(shot)
} else {
  staging.at_rest(state.seen.pool().crabs)
}

live caption = if projector.shot is some(shot) { shot.caption() } else { prompt() }

fn prompt() -> Text {
  match state.seen.stage() {
    :studying => study_prompt()
    :rehousing if state.has_pairs => pair_prompt()
    :rehousing if state.seen.tries.is_empty() => "Pip is out! Bring her the glowing shell."
    :rehousing => "That didn’t work. Check your notes against the new clues, and try again."
    :won => "Pip settles in. The notebook shows what everyone really wanted."
    :lost => "That was the last try. Pip will wait for another tide."
  }
}

fn pair_prompt() -> Text {
  this_try = "Try {state.seen.finished_tries() + 1} of {game.max_tries}"
  if state.seen.is_between_drops() { return "{this_try}: the second drop is next." }
  news = if state.seen.tries.is_empty() {
    "Pip wants the glowing shell."
  } else {
    "That didn’t work."
  }

  "{news} {this_try}: the first drop is next."
}

fn study_prompt() -> Text {
  latest = state.seen.study.last()
    else return "Every crab here is in the wrong shell. Make a new one, and drop it in."
  outcome = match latest.move_count() {
    0 => "Nobody moved."
    moves => "That made {moves.with_noun("move", "moves")}."
  }

  if state.chances_left == 0 { return "{outcome} Finish your notes, and then call Pip." }
  "{outcome} Note what you’ve learned, or try another shell."
}

pub view Stage() {
  <section id="stage" class="stage" aria-label="Pool" tabindex="-1">
    <div id="pool" class="pool-frame">
      <PoolView scene={@scene} preview={if state.can_drop { workbench.plan.first } else { none }}/>
    </div>
    <div class="caption">
      <p role="status">{@caption}</p>
      if not state.has_pairs { <DropForecast/> }
      if projector.is_playing { <PlaybackControls/> }
    </div>
    if state.solution is some(solution) and state.seen.score(state.notes) is some(score) {
      <Outcome answer={solution.answer} score={score}/>
    } else if state.has_pairs {
      <Planner/>
    } else {
      <Workbench/>
    }
  </section>
}

view PlaybackControls() {
  <div class="controls">
    if projector.tally is some(tally) {
      <small class="tally">{tally.label()}</small>
    }
    // Pause and Play are one button, so that it keeps the focus.
    <button class="small" on.click={projector.toggle_pause()}>
      if projector.is_paused { "Play" } else { "Pause" }
    </button>
    <button class="small" on.click={projector.step()}>"Next"</button>
    <button class="small" on.click={projector.skip()}>"Skip"</button>
  </div>
}
