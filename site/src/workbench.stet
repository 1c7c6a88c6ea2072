// The controls with which the player makes a shell and drops it.
import ./art { ShellIcon }
import ./shell { Opening, Shape, ShellSize, Weight }
import ./state

var size: ShellSize = 5
var weight = Weight.medium
var opening = Opening.oval

pub live draft = Shape { size: @size, weight: @weight, opening: @opening }

live supply = if state.seen.stage() == :studying {
  state.shells_left.with_noun("shell", "shells")
} else {
  state.shells_left.with_noun("try", "tries")
}

pub view Workbench() {
  <form class="workbench" aria-label="Make a shell" on.submit={state.drop_shell(@draft)}>
    <label class="size">
      <span>"Size " <b>{@size}</b></span>
      <input type="range" aria-label="Size" min="1" max={shell.largest_size} value={edit @size}/>
    </label>
    <fieldset>
      <legend>"Weight"</legend>
      for choice in Weight.all {
        <Option
          group="weight"
          word={choice.name}
          shape={Shape { ..@draft, weight: choice }}
          on.choose={@weight = choice}
        />
      }
    </fieldset>
    <fieldset>
      <legend>"Opening"</legend>
      for choice in Opening.all {
        <Option
          group="opening"
          word={choice.name}
          shape={Shape { ..@draft, opening: choice }}
          on.choose={@opening = choice}
        />
      }
    </fieldset>
    <div class="go">
      // With aria-disabled, the button keeps the keyboard's focus while a chain plays out.
      <button class="primary" aria-disabled={not state.can_drop}>"Drop it"</button>
      <small class="shells-left">"{@supply} left"</small>
    </div>
  </form>
}

// `shape` is the shell that choosing this would make.
view Option(group: Literal, word: Str, shape: Shape, on.choose) {
  <label class="choice">
    <input
      type="radio"
      name={group}
      aria-label={word}
      checked={shape == @draft}
      on.change={on.choose()}
    />
    <ShellIcon shape={Shape { ..shape, size: shell.largest_size }}/>
    {word}
  </label>
}
