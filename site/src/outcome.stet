// How the game ended.
import icons { Icon }
import ./attempt { Attempt }
import ./art { Portrait }
import ./game { Score }
import ./new_pool
import ./projector
import ./state
import ./storyboard

// `answer` is the try that does the task in the most moves.
pub view Outcome(answer: Attempt, score: Score) {
  live is_won = state.seen.stage() == :won

  <div class="outcome">
    <Portrait who={:pip} home={state.seen.pool().shy_crab().home.shape}/>
    <h2>
      if @is_won { "Pip is home!" } else { "Pip is still waiting" }
      <small>" {score.stars()} of 3 stars"</small>
    </h2>
    <ul>
      <Star is_earned={score.knew_everyone}>
        "{score.right_notes} of {state.notes.size} notes right"
      </Star>
      <Star is_earned={score.first_try}>
        if @is_won {
          "Rehoused on try {state.seen.tries.size} of {game.max_tries}"
        } else {
          "Not rehoused"
        }
      </Star>
      <Star is_earned={score.made_most_moves}>{chain_verdict(answer)}</Star>
    </ul>
    <div class="next">
      <button class="primary" on.click={new_pool.propose()}>"Play another"</button>
      <button on.click={new_pool.share(score.stars())}>"Share"</button>
      if not score.made_most_moves {
        <button on.click={projector.replay(answer.chains().flat_map(storyboard.shots))}>
          "Watch the answer"
        </button>
      }
    </div>
  </div>
}

fn chain_verdict(answer: Attempt) -> Text {
  (best_drop, longest) = (answer.plan().label(), answer.move_count())
  winner = state.seen.winning_try()
    else return "Dropping {best_drop} would have done it, in {longest} moves"
  if winner.move_count() < longest {
    return "{winner.move_count()} moves, but dropping {best_drop} makes {longest}"
  }

  best = if answer.drop_count() == 2 {
    "the most that any pair makes"
  } else {
    "the longest chain there was"
  }

  "{longest} moves, {best}"
}

view Star(is_earned: Bool, children: view()) {
  <li class.earned={is_earned}>
    <span class="star" role="img" aria-label={if is_earned { "Star" } else { "No star" }}>
      <Icon name={icons.star}/>
    </span>
    children()
  </li>
}
