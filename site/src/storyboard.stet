// Cuts a chain into the frames that the page plays, and says in words what each one shows.
import ./attempt { Attempt }
import ./cast
import ./clue
import ./crab { Reaction }
import ./pool { Chain, Pool }
import ./quest { Quest }
import ./vacancy { Vacancy }

pub table Beat | duration: Duration {
  lands        | 900ms
  inspected    | 2200ms
  claimed      | 900ms
  swapped      | 1000ms
  washed_away  | 1300ms
}

// `step` counts the chain's vacancies.
pub data Frame { step: Size, beat: Beat }

pub fn frames(chain: Chain) -> List<Frame> {
  claim result.count(frame => frame.beat == :swapped) == chain.move_count()

  var list: List<Frame> = [Frame { step: 0, beat: :lands }]
  for step, vacancy in chain.vacancies {
    invariant list.count(frame => frame.beat == :swapped) == min(step, chain.move_count())

    list.push(Frame { step, beat: :inspected })
    if vacancy.taker is none {
      list.push(Frame { step, beat: :washed_away })
    } else {
      list.extend([Frame { step, beat: :claimed }, Frame { step, beat: :swapped }])
    }
  }

  list
}

// All that the page can play is a list of these. Each has the pool that it shows.
pub type Shot = of_chain(Chain, Frame) | wave(Pool) | storm_gathers(Pool) | storm_breaks(Pool)

// The wave and the storm have none.
pub fn Shot.beat(self) -> Beat? {
  :of_chain(_, frame) = self else return none
  frame.beat
}

pub fn Shot.is_move(self) -> Bool { @beat() == :swapped }

pub fn Shot.duration(self) -> Duration {
  match self {
    :of_chain(_, frame) => frame.beat.duration
    :wave(_) | :storm_gathers(_) => 1800ms
    :storm_breaks(_) => 2600ms
  }
}

pub fn Shot.caption(self) -> Text {
  match self {
    :of_chain(chain, frame) => caption(chain, frame)
    :wave(_) => "Pip didn’t get her shell. A wave puts everyone back."
    :storm_gathers(_) => "The sky darkens. Here comes the storm!"
    :storm_breaks(_) => "The storm puts every crab back in the shell that it was dealt."
  }
}

pub fn shots(chain: Chain) -> List<Shot> {
  // The count beside the caption comes to the moves that the diary and the star go by.
  claim result.count(Shot.is_move) == chain.move_count()

  frames(chain).map(frame => Shot.of_chain(chain, frame))
}

// The latest drop of a try, and then the wave if one follows.
pub fn latest_shots(quest: Quest, tried: Attempt) -> List<Shot> {
  var list = shots(tried.latest())
  if ends_in_a_wave(quest, tried) { list.push(:wave(quest.pool)) }
  list
}

// A lone drop that moved nobody leaves nothing to undo. A pair always gets its wave, which is how
// the player sees that the try is over.
pub fn ends_in_a_wave(quest: Quest, tried: Attempt) -> Bool {
  quest.is_missed_by(tried) and (tried.drop_count() == 2 or tried.move_count() > 0)
}

pub fn reaction_at(chain: Chain, step: Size, rank: Size) -> Reaction {
  clue.at_step(chain, step, rank)?.reaction else :stays_away
}

pub table words_for(reaction: Reaction) -> Str {
  :stays_away            => "Stayed away"
  :wants                 => "I want it!"
  :declines(:too_heavy)  => "Too heavy"
  :declines(:too_light)  => "Too light"
  :declines(:too_wide)   => "Opening too wide"
  :declines(:too_narrow) => "Opening too narrow"
  :declines(:too_roomy)  => "Too big"
  :declines(:too_tight)  => "Too small"
  :declines(:no_better)  => "No better"
}

pub fn name_in(chain: Chain, rank: Size) -> Str { cast.at(rank, chain.after.shy_rank()).title }

pub fn caption(chain: Chain, frame: Frame) -> Text {
  vacancy = chain.vacancies[frame.step]
  match frame.beat {
    :lands => "A new shell lands: {vacancy.shell.shape.label()}."
    :inspected => inspection_caption(chain, frame.step)
    :claimed => {
      rivals = names_where(chain, frame.step, reaction => reaction == :wants)
      if rivals.size == 1 { return "Only {rivals[0]} wants it." }
      "{rivals[0]} wants it, and outranks {listed(rivals[1..])}."
    }
    :swapped => {
      name = name_in(chain, taker_of(vacancy))
      "{name} moves in, and leaves behind {chain.vacancies[frame.step + 1].shell.shape.label()}."
    }
    :washed_away => "Nobody wants it, so the tide takes it."
  }
}

fn inspection_caption(chain: Chain, step: Size) -> Text {
  subject = if chain.left_by(step) is some(rank) {
    "{name_in(chain, rank)}’s old shell"
  } else {
    "the new shell"
  }

  visitors = names_where(chain, step, reaction => reaction != :stays_away)
  match visitors.size {
    0 => "Nobody comes to look at {subject}."
    1 => "{visitors[0]} inspects {subject}."
    else => "{listed(visitors)} inspect {subject}."
  }
}

fn names_where(chain: Chain, step: Size, is_chosen: fn(Reaction) -> Bool) -> List<Text> {
  var names = List<Text>()
  for rank in 0..chain.after.crabs.size {
    if is_chosen(reaction_at(chain, step, rank)) { names.push(name_in(chain, rank)) }
  }

  names
}

fn taker_of(vacancy: Vacancy) -> Size { vacancy.taker else panic("nobody took this shell") }

// Gives "Otto", "Otto and Juno", or "Otto, Juno and Finn".
pub fn listed(names: [Text]) -> Text {
  if names.size <= 1 { return names.join("") }
  "{names[..names.size - 1].join(", ")} and {names[names.size - 1]}"
}
