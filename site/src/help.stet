// The rules, in the player's words.
import widgets/dialog
import ./art { ShellIcon }
import ./crab
import ./game
import ./shell { Shape }
import ./storyboard

const ideal = Shape { size: 5, weight: :light, opening: :oval }
const home = Shape { size: 6, weight: :medium, opening: :oval }

const offers: List<Shape> = [
  Shape { size: 5, weight: :light, opening: :round },
  Shape { size: 5, weight: :heavy, opening: :oval },
  Shape { size: 8, weight: :light, opening: :oval },
]

pub view Help(on.close) {
  <dialog.Dialog class="help" aria-label="How to play" on.close={on.close()}>
    <h2 tabindex="-1" autofocus>"How to play"</h2>
    <h3>"1. Drop a shell, and watch"</h3>
    <p>
      "Each crab has a secret ideal size, weight and opening. It judges a shell by adding up how "
      "many steps off it is: along sizes 1 to 9, along light, medium and heavy, and along slit, "
      "oval and round."
    </p>
    <ul>
      <li>"A crab only inspects, or lives in, a shell within {crab.reach} sizes of its own."</li>
      <li>"It wants a shell that’s fewer steps off than its home. A tie isn’t enough."</li>
      <li>
        "Otherwise it names the first thing that’s worse than at home: weight, then opening, then "
        "size."
      </li>
      <li>
        "If several want it, the highest in rank moves in, and number 1 is highest. Its old shell "
        "is offered next, and so on, until nobody wants what’s left."
      </li>
    </ul>
    <Example/>
    <h3>"2. Note what each crab wants"</h3>
    <p>
      "Choose your drops with care. You have only a few, and a crab that has moved is harder to "
      "tempt again. Once every crab has a note, you’ll see what your notes predict for each drop."
    </p>
    <h3>"3. Rehouse Pip"</h3>
    <p>
      "Shy Pip never takes a new shell. She picks one that another crab is living in, and you "
      "have {game.max_tries} tries to pass it down to her with one drop. It can always be done. "
      "You earn a star for perfect notes, one for doing it on the first try, and one for the "
      "longest chain."
    </p>
    <h3>"4. Or wait for the storm"</h3>
    <p>
      "This is the harder ending. The storm puts every crab back in the shell that it was dealt, "
      "and you keep your notes and clues. Pip then picks a shell that takes two drops in a row, so "
      "each try is a pair, and the second lands in the pool that the first left. If she isn’t home "
      "after both, a wave undoes them. You can plan both shells first, and the last star is for "
      "the most moves in the two chains. If no shell takes two drops, a try is one."
    </p>
    <footer><button class="primary" on.click={on.close()}>"Got it"</button></footer>
  </dialog.Dialog>
}

// The real rules work this example out, so it can't drift away from them.
view Example() {
  <figure>
    <figcaption>
      "Say that a crab’s ideal is "
      <b>{ideal.label()}</b>
      ", and it lives in "
      <b>{home.label()}</b>
      ", which is {ideal.steps_to(home)} steps off."
    </figcaption>
    for index, shape in offers key index {
      <div class="offer">
        <ShellIcon shape={shape}/>
        <span>{shape.label()}</span>
        <small>"{ideal.steps_to(shape).with_noun("step", "steps")} off"</small>
        <b>{storyboard.words_for(crab.imagined_reaction(ideal, home, shape))}</b>
      </div>
    }
  </figure>
}
