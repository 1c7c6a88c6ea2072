// Every chain so far, newest first, drawn as the shells that fell vacant in turn.
import icons { Icon }
import ./art { ShellIcon }
import ./cast
import ./pool { Chain }
import ./state
import ./storyboard

pub view Diary() {
  live experiment_count = state.seen.experiments.size

  <section class="paper diary" aria-label="Diary">
    <h2>"Diary"</h2>
    if state.seen.chains().is_empty() {
      <p class="nothing-yet">
        "Each chain is written down here, so there’s no need to memorize it."
      </p>
    }
    for index, tried in reverse state.seen.tries key index {
      chain = tried.first
      <Entry title="Try {index + 1}" chain={chain} is_undone={storyboard.is_failed_try(chain)}/>
    }
    for index, chain in reverse state.seen.experiments key index {
      is_undone = index >= @experiment_count - state.seen.undone
      <Entry title="Drop {index + 1}" chain={chain} is_undone={is_undone}/>
    }
  </section>
}

view Entry(title: Str, chain: Chain, is_undone: Bool) {
  <article>
    <header>
      <h3>
        {title}
        <small>
          " · {chain.move_count().with_noun("move", "moves")}"
          if is_undone and chain.move_count() > 0 { ", undone by a wave" }
        </small>
      </h3>
      <button class="small ghost" aria-label="Replay {title}" on.click={state.watch(chain)}>
        <Icon name={icons.rotate_ccw}/>
        "Replay"
      </button>
    </header>
    <ol>
      for step in 0..chain.vacancies.size { <Link chain={chain} step={step}/> }
    </ol>
  </article>
}

view Link(chain: Chain, step: Size) {
  live vacancy = chain.vacancies[step]

  <li class="link-in-chain">
    <ShellIcon shape={@vacancy.shell.shape}/>
    <p class="which">
      <b>{@vacancy.shell.shape.label()}</b>
      <small>
        if chain.left_by(step) is some(rank) {
          "from {storyboard.name_in(chain, rank)}"
        } else {
          "from you"
        }
      </small>
    </p>
    <ul>
      for rank in 0..@vacancy.crabs.size {
        reaction = storyboard.reaction_at(chain, step, rank)
        if reaction == :stays_away { continue }
        who = cast.at(rank, chain.after.shy_rank())
        <li class.taker={@vacancy.taker == rank} style.--crab={who.color}>
          if @vacancy.taker == rank {
            "{who.title} took it"
          } else if reaction == :wants {
            "{who.title} was outranked"
          } else {
            "{who.title}: {storyboard.words_for(reaction).lower_ascii()}"
          }
        </li>
      }
      if @vacancy.taker is none { <li class="tide">"The tide took it"</li> }
    </ul>
  </li>
}
