// What the notes foretell for the shells on the workbench, and the controls for a try of two.
import widgets/tabs
import ./art { ShellIcon }
import ./attempt { Plan }
import ./cast
import ./note { Outlook }
import ./shell { Shape }
import ./state
import ./workbench { Turn, Workbench }

// The shells that are still to fall, before the next try ends.
live plan = Plan {
  first: workbench.next_shell,
  second: if state.is_before_pair { workbench.drafts[Int(Turn.second)] } else { none },
}

// There's none until every crab has a note.
pub live outlook = if state.can_drop {
  note.outlook(state.seen.pool(), state.notes, @plan)
} else {
  none
}

pub fn chain_of(movers: [Size]) -> Text {
  if movers.is_empty() { "nobody moves" } else { movers.map(rank => name_of(rank)).join(" → ") }
}

fn name_of(rank: Size) -> Text { cast.at(rank, state.shy_rank).title }

table title_of(turn: Turn) -> Str {
  :first  => "First"
  :second => "Second"
}

// Once the first has fallen, it's the shell that was dropped, here or in another tab.
fn shell_for(turn: Turn) -> Shape {
  if turn == :first and not state.is_before_pair and state.seen.tries.last() is some(tried) {
    return tried.plan().first
  }

  workbench.drafts[Int(turn)]
}

pub view Planner() {
  live fallen: List<Int> = if state.is_before_pair { [] } else { [Int(Turn.first)] }

  <div class="planner">
    <tabs.Tabs
      id="plan"
      aria-label="Shell to adjust"
      items={Turn.all}
      selected={workbench.editing}
      disabled={@fallen}
      on.select={workbench.choose(value)}
    >
      view label(turn) {
        <ShellIcon shape={shell_for(turn)}/>
        <span class="planned">
          <small>
            "{title_of(turn)} " if @fallen.has(Int(turn)) { "shell, dropped" } else { "shell" }
          </small>
          <b>{shell_for(turn).label()}</b>
        </span>
      }
    </tabs.Tabs>
    <tabs.Panel id="plan"><Workbench/></tabs.Panel>
    <div class="forecast">
      if @outlook is some(outlook) { <Forecast outlook={outlook}/> }
    </div>
  </div>
}

view Forecast(outlook: Outlook) {
  live keeper = outlook.keeper else panic("Pip’s shell has left the pool")

  if outlook.second is some(second) {
    <p>"First: " <b>{chain_of(outlook.first)}</b></p>
    <p>"Second: " <b>{chain_of(second)}</b></p>
  } else {
    <p>"Second: " <b>{chain_of(outlook.first)}</b></p>
  }
  <p class="verdict">
    "If your notes are right, "
    if @keeper == state.shy_rank {
      "Pip ends up in her shell."
    } else {
      "{name_of(@keeper)} ends up in Pip’s shell."
    }
  </p>
}
