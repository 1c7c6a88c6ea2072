// One Empty Shell, a game of deduction among hermit crabs.
import widgets/dialog
import widgets/toasts
import ./clue
import ./crab
import ./deal
import ./diary { Diary }
import ./game
import ./help { Help }
import ./history
import ./new_pool { NewPoolDialog }
import ./note
import ./notebook { Notebook }
import ./pool
import ./quest
import ./quest_panel { QuestPanel }
import ./saving
import ./secret { Secret }
import ./stage { Stage }
import ./state

// Until the game ends, the page depends on a secret only through what the crabs were seen to do and
// the task that was set. This covers every view, live value, handler and task, so a new entry in
// the list is a new way to give the game away.
claim never uses Secret.open except [
  deal.Deal.new,           // Its pool's tastes and its task are secrets again.
  history.rebuild_study,   // Who took each shell of the study, and the shell that Pip wants.
  history.rebuild,         // The same, and who took each shell of the tries.
  clue.at_step,            // What a crab did about one of those shells.
  quest.Quest.most_moves,  // The task says how many moves earn a star.
  game.Game.solution,      // This is proved to be none until the game ends.
  note.forecast,           // This is proved not to depend on the crabs' tastes.
  crab.imagined_reaction,  // This is given no secret.
]

// Nor may it wrap a guess, or give one crab's wish to another, and see what comes of that.
claim never uses Secret.new except [
  deal.Deal.new,
  history.rebuild_study,
  history.rebuild,
  note.forecast,
  crab.imagined_reaction,
]

claim never uses pool.Pool.with_wish except [
  deal.Deal.new,
  history.rebuild_study,
  history.rebuild,
  note.forecast,
]

// Nothing is saved until this tab has looked for a save that it missed, and found none.
claim before Storage.set { saving.catch_up returned false }

view Page() {
  var is_help_open = false

  <div class="light page">
    <header>
      <hgroup>
        <h1>"One Empty Shell"</h1>
        <p>"Drop a shell. Watch who moves. Work out why."</p>
      </hgroup>
      <p class="pool-name">{saving.pool_address.title()}</p>
      <button on.click={@is_help_open = true}>"How to play"</button>
      <button on.click={new_pool.propose()}>"New pool"</button>
    </header>
    if saving.notice == :showing { <LostSaveNotice/> }
    <main>
      <Stage key={saving.pool_address.slug()}/>
      <div class="desk">
        if not state.seen.is_over() { <QuestPanel/> }
        <Notebook/>
      </div>
      <Diary/>
    </main>
    if @is_help_open { <Help on.close={@is_help_open = false}/> }
    <NewPoolDialog/>
    <dialog.ConfirmDialog/>
    <toasts.ToastList/>
  </div>
}

// This isn't a toast, since on a short screen that would cover the caption and Skip.
view LostSaveNotice() {
  <div class="alert warning lost-save" role="alert">
    <p>"Your saved game couldn’t be read, so this is a new one."</p>
    <button class="small" on.click={saving.dismiss_notice()}>"Dismiss"</button>
  </div>
}
