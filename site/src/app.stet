// One Empty Shell, a game of deduction among hermit crabs.
import widgets/dialog
import ./diary { Diary }
import ./notebook { Notebook }
import ./quest_panel { QuestPanel }
import ./stage { Stage }

view Page() {
  <div class="light page">
    <header>
      <hgroup>
        <h1>"One Empty Shell"</h1>
        <p>"Drop a shell. Watch who moves. Work out why."</p>
      </hgroup>
    </header>
    <main>
      <Stage/>
      <div class="desk">
        <QuestPanel/>
        <Notebook/>
      </div>
      <Diary/>
    </main>
    <dialog.ConfirmDialog/>
  </div>
}
