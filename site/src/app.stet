// One Empty Shell, a game of deduction among hermit crabs.
import widgets/dialog
import widgets/toasts
import ./diary { Diary }
import ./help { Help }
import ./new_pool { NewPoolDialog }
import ./notebook { Notebook }
import ./quest_panel { QuestPanel }
import ./stage { Stage }
import ./state

view Page() {
  var is_help_open = false

  <div class="light page">
    <header>
      <hgroup>
        <h1>"One Empty Shell"</h1>
        <p>"Drop a shell. Watch who moves. Work out why."</p>
      </hgroup>
      <p class="pool-name">{state.pool_address.title()}</p>
      <button on.click={@is_help_open = true}>"How to play"</button>
      <button on.click={new_pool.propose()}>"New pool"</button>
    </header>
    <main>
      <Stage key={state.pool_address.slug()}/>
      <div class="desk">
        if not state.seen.is_over() { <QuestPanel/> }
        <Notebook/>
      </div>
      <Diary/>
    </main>
    if @is_help_open { <Help on.close={@is_help_open = false}/> }
    <NewPoolDialog/>
    <dialog.ConfirmDialog/>
    <toasts.ToastList/>
  </div>
}
