// The controls with which the player makes a shell and drops it.
import ./art { ShellIcon }
import ./attempt { Plan }
import ./shell { Opening, Shape, Weight }
import ./state

// A try of two drops has a draft for each. Any other drop uses the first.
pub type Turn = first | second

const middling = Shape { size: 5, weight: :medium, opening: :oval }

data Drafts { first: Shape = middling, second: Shape = middling }

fn Drafts.at(self, turn: Turn) -> edit Shape {
  match turn {
    :first => @first
    :second => @second
  }
}

var drafts = Drafts {}
var chosen = Turn.first

live next: Turn = if state.seen.is_between_drops() { :second } else { :first }

// The controls adjust this one, which needn't be the next to fall.
pub live editing = if state.is_before_pair { @chosen } else { @next }
live draft = draft_for(@editing)

// The shells that are still to fall before this drop or try is over. So between a try's two drops,
// the plan's first shell is the second draft.
pub live plan = Plan {
  first: draft_for(@next),
  second: if state.is_before_pair { @drafts.second } else { none },
}

pub fn draft_for(turn: Turn) -> Shape { @drafts.at(turn) }

pub fn choose(turn: Turn) { @chosen = turn }

task begin_each_try_at_its_first_shell {
  restart on state.is_before_pair

  @chosen = :first
}

live supply = if state.seen.stage() == :studying {
  state.chances_left.with_noun("shell", "shells")
} else {
  state.chances_left.with_noun("try", "tries")
}

pub view Workbench() {
  // In a real form, Enter on any control would drop the shell.
  <div class="workbench" role="form" aria-label="Make a shell">
    <label class="size">
      <span>"Size " <b>{@draft.size}</b></span>
      <input
        type="range"
        aria-label="Size"
        min="1"
        max={shell.largest_size}
        value={edit @drafts.at(@editing).size}
      />
    </label>
    <fieldset>
      <legend>"Weight"</legend>
      for choice in Weight.all {
        <Option
          group="weight"
          word={choice.name}
          shape={Shape { ..@draft, weight: choice }}
          on.choose={@drafts.at(@editing).weight = choice}
        />
      }
    </fieldset>
    <fieldset>
      <legend>"Opening"</legend>
      for choice in Opening.all {
        <Option
          group="opening"
          word={choice.name}
          shape={Shape { ..@draft, opening: choice }}
          on.choose={@drafts.at(@editing).opening = choice}
        />
      }
    </fieldset>
    <div class="go">
      // With aria-disabled, the button keeps the keyboard's focus while a chain plays out.
      <button
        class="primary"
        class.of-pair={state.has_pairs}
        aria-disabled={not state.can_drop}
        on.click={state.drop_shell(@plan.first)}
      >
        if state.has_pairs { "Drop the {@next.name}" } else { "Drop it" }
      </button>
      <small class="chances-left">"{@supply} left"</small>
    </div>
  </div>
}

// `shape` is the shell that choosing this would make.
view Option(group: Literal, word: Str, shape: Shape, on.choose) {
  <label class="choice">
    <input
      type="radio"
      name={group}
      aria-label={word}
      checked={shape == @draft}
      on.change={on.choose()}
    />
    <ShellIcon shape={Shape { ..shape, size: shell.largest_size }}/>
    {word}
  </label>
}
