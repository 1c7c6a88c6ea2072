// A card for each crab, with the player's guess at its ideal shell and the clues so far.
import ./art { Portrait, ShellIcon }
import ./cast { Character }
import ./clue { Clue }
import ./note { Note }
import ./shell { Opening, Shape, Weight }
import ./state
import ./storyboard

pub view Notebook() {
  <section class="paper notebook" aria-label="Notebook">
    <header>
      <h2>"What does each crab want?"</h2>
      <p>"Each has a secret ideal size, weight and opening, and moves only to get nearer to it."</p>
      <label>
        <input
          type="checkbox"
          role="switch"
          checked={state.crosses_out}
          on.change={state.set_crossing_out(checked)}
        />
        "Cross out what’s ruled out"
      </label>
    </header>
    <div class="cards">
      for rank, note in state.notes key rank { <Card rank={rank} note={note}/> }
    </div>
  </section>
}

view Card(rank: Size, note: Note) {
  live who = cast.at(rank, state.shy_rank)
  live home = state.seen.pool().crabs[rank].home.shape
  live clues = clue.gather(state.seen.chains(), rank)
  live suspects = if state.crosses_out { clue.suspects(@home, @clues) } else { shell.all_shapes }

  <article class="crab-card card-{@who.name}" aria-label={@who.title}>
    <Portrait who={@who} home={@home}/>
    <h3>"{rank + 1}. {@who.title}" <small>" in {@home.label()}"</small></h3>
    <Guess who={@who} rank={rank} note={note} suspects={@suspects}/>
    if state.solution is some(solution) {
      <Truth ideal={solution.ideals[rank]} note={note}/>
    } else if note.guess() is some(guess) and not clue.could_be(guess, @home, @clues) {
      <p class="conflict">"That doesn’t fit what you’ve seen of {@who.title}."</p>
    }
    if not @clues.is_empty() { <Clues clues={@clues} guess={note.guess()}/> }
  </article>
}

view Truth(ideal: Shape, note: Note) {
  live is_right = note.guess() == ideal

  <p class="truth" class.right={@is_right}>
    if @is_right { "Right: " } else { "Not quite. The answer was " }
    <b>{ideal.label()}</b>
  </p>
}

view Guess(who: Character, rank: Size, note: Note, suspects: [Shape]) {
  <div class="guess" class.waiting={state.is_trying}>
    <div role="radiogroup" class="sizes" aria-label="{who.title}’s size">
      for size in 1..=shell.largest_size {
        <Choice
          group="size-{rank}"
          label="{who.title}: size {size}"
          is_chosen={note.size == size}
          is_possible={suspects.any(suspect => suspect.size == size)}
          on.choose={state.set_note(rank, Note { ..note, size })}
        >
          {size}
        </Choice>
      }
    </div>
    <div role="radiogroup" aria-label="{who.title}’s favorite weight">
      for weight in Weight.all {
        <Choice
          group="weight-{rank}"
          label="{who.title}: {weight.name}"
          is_chosen={note.weight == weight}
          is_possible={suspects.any(suspect => suspect.weight == weight)}
          on.choose={state.set_note(rank, Note { ..note, weight })}
        >
          {weight.name}
        </Choice>
      }
    </div>
    <div role="radiogroup" aria-label="{who.title}’s favorite opening">
      for opening in Opening.all {
        <Choice
          group="opening-{rank}"
          label="{who.title}: {opening.name}"
          is_chosen={note.opening == opening}
          is_possible={suspects.any(suspect => suspect.opening == opening)}
          on.choose={state.set_note(rank, Note { ..note, opening })}
        >
          {opening.name}
        </Choice>
      }
    </div>
  </div>
}

view Choice(
  group: HtmlName,
  label: Str,
  is_chosen: Bool,
  is_possible: Bool,
  children: view(),
  on.choose,
) {
  <label class="choice" class.ruled-out={not is_possible}>
    <input
      type="radio"
      name={group}
      aria-label={label}
      aria-description={if is_possible { none } else { "Ruled out" }}
      checked={is_chosen}
      disabled={not state.can_note}
      on.change={on.choose()}
    />
    children()
  </label>
}

view Clues(clues: [Clue], guess: Shape?) {
  <details>
    <summary>{clues.size.with_noun("clue", "clues")}</summary>
    <ol class="clues">
      for index, seen in clues key index {
        is_against = guess is some(ideal) and not seen.allows(ideal)
        <li class.against={is_against}>
          <ShellIcon shape={seen.offered}/>
          <span>{seen.offered.label()} <small>" while in {seen.home.label()}"</small></span>
          <b>{storyboard.words_for(seen.reaction)}</b>
          if is_against { <span class="sr-only">" (against your note)"</span> }
        </li>
      }
    </ol>
  </details>
}
