// The shy crab's corner of the page, which says what the player is working toward.
import icons { Icon }
import widgets/dialog
import ./art { Portrait, ShellIcon }
import ./cast
import ./quest { Quest }
import ./saving
import ./state

pub view QuestPanel() {
  <section id="quest" class="paper quest" aria-label="Pip" tabindex="-1">
    <Portrait who={:pip} home={state.seen.pool().shy_crab().home.shape}/>
    match state.seen.quest {
      none => <Hiding/>
      some(quest) => <Asking quest={quest}/>
    }
  </section>
}

view Hiding() {
  <div>
    <h2>"Pip is hiding"</h2>
    <p>
      if state.has_all_notes {
        "Call her out when you trust your notes. That ends the study."
      } else {
        "Your goal is to rehouse her. First, note what every other crab wants. "
        <b>"{state.full_note_count} of {state.notes.size} noted."</b>
      }
    </p>
  </div>
  <div class="endings">
    <button
      class.primary={state.can_call}
      disabled={not state.can_call}
      on.click={await call_pip()}
    >
      "Call Pip"
    </button>
    <button
      disabled={not state.can_call}
      aria-describedby="storm-hint"
      on.click={await wait_for_storm()}
    >
      <Icon name={icons.cloud_lightning}/>
      "Wait for the storm"
    </button>
    <p id="storm-hint">
      "The storm is the harder ending. It undoes the study’s moves, and Pip’s shell usually takes "
      "two drops."
    </p>
  </div>
}

fn call_pip() {
  if not await is_study_finished() { return }
  state.call_shy_crab()
  Window.focus("quest")
}

// The focus goes to the pool and not to this panel, which on a phone would scroll the storm away.
fn wait_for_storm() {
  if not await is_study_finished() { return }
  Window.focus("stage")
  state.wait_for_storm()
}

// Asks the player, if there are shells to spare.
fn is_study_finished() -> Bool {
  spare = state.chances_left
  if spare == 0 { return true }
  detail = "You still have {spare.with_noun("shell", "shells")} to study the crabs with."
  asked_about = copy saving.progress
  is_sure = await dialog.confirm("End the study now?", detail, accept: "End the study")

  // Another tab may have played on, or started another pool, while the question was open.
  is_sure and saving.progress == asked_about
}

view Asking(quest: Quest) {
  // The first of two drops can move the shell on to another crab.
  live keeper_rank = state.seen.pool().keeper() else panic("Pip’s shell has left the pool")
  live keeper = cast.at(@keeper_rank, quest.pool.shy_rank()).title

  <div class="request">
    <h2>"Pip wants {@keeper}’s shell"</h2>
    <p>
      "She won’t touch any other. "
      if quest.drop_count == 2 {
        "It takes two drops in a row to bring it to her, and {@keeper} lives in it now."
      } else {
        "With one drop, get {@keeper} to move out of it. Others may move in and out, and she takes "
        "it once nobody else wants it."
      }
    </p>
    if state.seen.had_storm {
      <p class="rewound">"Each try starts with the crabs in the shells that they were dealt."</p>
    } else if state.seen.undone > 0 {
      <p class="rewound">
        "No drop could free a shell in the pool that you left, so a wave undid your last "
        if state.seen.undone == 1 { "drop." } else { "{state.seen.undone} drops." }
      </p>
    }
    <p class="bonus">
      if quest.drop_count == 2 {
        "For a star, do it in {quest.most_moves()} moves, counting both chains and Pip’s move."
      } else {
        "For a star, do it in a chain of {quest.most_moves()} moves, counting Pip’s."
      }
    </p>
  </div>
  <figure>
    <ShellIcon shape={quest.wanted().shape}/>
    <figcaption>{quest.wanted().shape.label()}</figcaption>
  </figure>
}
