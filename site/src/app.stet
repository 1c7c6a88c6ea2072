// One Empty Shell, a game of deduction among hermit crabs.
import ./deal { Deal }
import ./pool_view { PoolView }
import ./staging

view Page() {
  <div class="light page">
    <header>
      <hgroup>
        <h1>"One Empty Shell"</h1>
        <p>"Drop a shell. Watch who moves. Work out why."</p>
      </hgroup>
    </header>
    <main>
      <section class="stage" aria-label="Pool">
        <PoolView scene={staging.at_rest(Deal(:shallows, 1).pool.crabs)}/>
      </section>
    </main>
  </div>
}
