// Every chain so far, newest first, drawn as the shells that fell vacant in turn.
import icons { Icon }
import ./art { ShellIcon }
import ./attempt { Attempt }
import ./cast
import ./pool { Chain }
import ./projector
import ./quest { Quest }
import ./state
import ./storyboard

pub view Diary() {
  <section class="paper diary" aria-label="Diary">
    <h2>"Diary"</h2>
    if state.seen.chains().is_empty() {
      <p class="nothing-yet">
        "Each chain is written down here, so there’s no need to memorize it."
      </p>
    }
    if state.seen.quest is some(quest) {
      for index, tried in reverse state.seen.tries key index {
        <Try title="Try {index + 1}" quest={quest} tried={tried}/>
      }
    }
    for index, chain in reverse state.seen.study key index {
      <Entry
        title="Drop {index + 1}"
        chain={chain}
        undone_by={what_undid(index)}
        on.replay={projector.replay(storyboard.shots(chain))}
      />
    }
  </section>
}

fn what_undid(turn: Size) -> Str? {
  if state.seen.had_storm { return "the storm" }
  is_undone = turn >= state.seen.study.size - state.seen.undone
  if is_undone and state.seen.study[turn].move_count() > 0 { "a wave" } else { none }
}

view Try(title: Str, quest: Quest, tried: Attempt) {
  live undone_by: Str? = if storyboard.ends_in_a_wave(quest, tried) { "a wave" } else { none }

  if tried.second is some(second) {
    <Entry
      title="{title}, second drop"
      chain={second}
      undone_by={@undone_by}
      on.replay={projector.replay(storyboard.latest_shots(quest, tried))}
    />
  }
  <Entry
    title={if quest.drop_count == 2 { "{title}, first drop" } else { title }}
    chain={tried.first}
    undone_by={@undone_by}
    on.replay={projector.replay(
      if tried.second is none {
        storyboard.latest_shots(quest, tried)
      } else {
        storyboard.shots(tried.first)
      }
    )}
  />
}

view Entry(title: Str, chain: Chain, undone_by: Str?, on.replay) {
  // The whole notebook lies between here and Pause, which is one Tab from the stage.
  fn replay() {
    Window.focus("stage")
    on.replay()
  }

  <article>
    <header>
      <h3>
        {title}
        <small>
          " · {chain.move_count().with_noun("move", "moves")}"
          if undone_by is some(cause) { ", undone by {cause}" }
        </small>
      </h3>
      <button class="small ghost" aria-label="Replay {title}" on.click={replay()}>
        <Icon name={icons.rotate_ccw}/>
        "Replay"
      </button>
    </header>
    <ol>
      for step in 0..chain.vacancies.size { <Link chain={chain} step={step}/> }
    </ol>
  </article>
}

view Link(chain: Chain, step: Size) {
  live vacancy = chain.vacancies[step]

  <li class="link-in-chain">
    <ShellIcon shape={@vacancy.shell.shape}/>
    <p class="which">
      <b>{@vacancy.shell.shape.label()}</b>
      <small>
        if chain.left_by(step) is some(rank) {
          "from {storyboard.name_in(chain, rank)}"
        } else {
          "from you"
        }
      </small>
    </p>
    <ul>
      for rank in 0..@vacancy.crabs.size {
        reaction = storyboard.reaction_at(chain, step, rank)
        if reaction == :stays_away { continue }
        who = cast.at(rank, chain.after.shy_rank())
        <li class.taker={@vacancy.taker == rank} style.--crab={who.color}>
          if @vacancy.taker == rank {
            "{who.title} took it"
          } else if reaction == :wants {
            "{who.title} was outranked"
          } else {
            "{who.title}: {storyboard.words_for(reaction).lower_ascii()}"
          }
        </li>
      }
      if @vacancy.taker is none { <li class="tide">"The tide took it"</li> }
    </ul>
  </li>
}
