// What the notes foretell for the shells on the workbench.
import ./cast
import ./note
import ./state
import ./workbench

// There's none until every crab has a note.
live foretold = if state.can_drop {
  note.forecast(state.seen.pool(), state.notes, workbench.plan)
} else {
  none
}

// This goes beside the caption.
pub view DropForecast() {
  forecast = @foretold else return

  <div class="forecast of-drop">
    <small>"If your notes are right"</small>
    <b>{chain_of(forecast.next)}</b>
  </div>
}

// This goes in the planner, and keeps its room there while it's empty.
pub view PairForecast() {
  <div class="forecast of-pair">
    if @foretold is some(forecast) {
      if forecast.after_that is some(second) {
        <p>"First: " <b>{chain_of(forecast.next)}</b></p>
        <p>"Second: " <b>{chain_of(second)}</b></p>
      } else {
        // The first shell has fallen, so the next is the second.
        <p>"Second: " <b>{chain_of(forecast.next)}</b></p>
      }
      <Verdict keeper={forecast.keeper else panic("Pip’s shell has left the pool")}/>
    }
  </div>
}

view Verdict(keeper: Size) {
  <p class="verdict">
    "If your notes are right, "
    if keeper == state.shy_rank {
      "Pip ends up in her shell."
    } else {
      "{name_of(keeper)} ends up in Pip’s shell."
    }
  </p>
}

fn chain_of(movers: [Size]) -> Text {
  if movers.is_empty() { "nobody moves" } else { movers.map(rank => name_of(rank)).join(" → ") }
}

fn name_of(rank: Size) -> Text { cast.at(rank, state.shy_rank).title }
