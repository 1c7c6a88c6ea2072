// The controls for a try of two drops, with a tab for each shell.
import widgets/tabs
import ./art { ShellIcon }
import ./forecast { PairForecast }
import ./shell { Shape }
import ./state
import ./workbench { Turn, Workbench }

table title_of(turn: Turn) -> Str {
  :first  => "First"
  :second => "Second"
}

// Once the first has fallen, it's the shell that was dropped, here or in another tab.
fn shell_for(turn: Turn) -> Shape {
  if turn == :first and not state.is_before_pair and state.seen.tries.last() is some(tried) {
    return tried.plan().first
  }

  workbench.draft_for(turn)
}

pub view Planner() {
  live fallen: List<Int> = if state.is_before_pair { [] } else { [Int(Turn.first)] }

  <div class="planner">
    <tabs.Tabs
      id="plan"
      aria-label="Shell to adjust"
      items={Turn.all}
      selected={workbench.editing}
      disabled={@fallen}
      on.select={workbench.choose(value)}
    >
      view label(turn) {
        <ShellIcon shape={shell_for(turn)}/>
        <span class="planned">
          <small>
            "{title_of(turn)} " if @fallen.has(Int(turn)) { "shell, dropped" } else { "shell" }
          </small>
          <b>{shell_for(turn).label()}</b>
        </span>
      }
    </tabs.Tabs>
    <tabs.Panel id="plan"><Workbench/></tabs.Panel>
    <PairForecast/>
  </div>
}
