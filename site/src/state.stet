// The game as the player has seen it, and what the player may do next.
import ./address { Address }
import ./game { Move }
import ./history
import ./note { Note }
import ./projector
import ./saving { catch_up, save }
import ./session { Session }
import ./shell { Shape }
import ./storyboard { Shot }

pub live notes = saving.session.notes
pub live crosses_out = saving.session.shows_hints
pub live shy_rank = history.dealt.pool.shy_rank()

// The game as far as the player has seen it.
pub live seen = if projector.is_in_suspense { history.before_latest_move() } else { history.played }
pub live solution = @seen.solution()

// Whether starting another pool would throw some of the player's work away.
pub live is_under_way =
  not @seen.is_over() and (not history.moves.is_empty() or @notes.any(note => note != Note {}))

// Whether a try is two drops, and whether the next drop is the first of those.
pub live has_pairs = @seen.quest?.drop_count == 2
pub live is_before_pair = @has_pairs and not @seen.is_between_drops()

// A shell of the study is spent as it's dropped, and a try as its last shell is.
live is_spending =
  projector.is_in_suspense and history.moves.last() is some(:drop(_)) and not @is_before_pair

pub live chances_left = @seen.chances_left() - (if @is_spending { 1 } else { 0 })
pub live can_drop = @chances_left > 0 and not projector.is_playing

// The try that's playing may have ended the game, and then another tab can show the answers. The
// notes wait for every try, since locking them for just that one would give its outcome away.
pub live is_trying = projector.is_in_suspense and @seen.stage() == :rehousing
pub live can_note = not @is_trying and not @seen.is_over()

pub live full_note_count = @notes.count(note => note.guess() is not none)
pub live has_all_notes = @full_note_count == @notes.size

pub live can_call =
  history.played.stage() == :studying and @has_all_notes and not projector.is_playing

// Returns false if this tab had missed a save, which the player should see before it's replaced.
pub fn start(chosen: Address) -> Bool {
  if catch_up() { return false }
  projector.skip()
  save(Session(chosen.level, chosen.number))
  true
}

pub fn set_note(rank: Size, note: Note) {
  if catch_up() or not @can_note { return }
  var next = copy saving.session

  // Another tab may just have started a pool with fewer crabs.
  if rank < next.notes.size { next.notes[rank] = note }
  save(next)
}

pub fn set_crossing_out(is_on: Bool) {
  if catch_up() { return }
  save(Session { ..saving.session, shows_hints: is_on })
}

pub fn drop_shell(shape: Shape) {
  if catch_up() or not @can_drop { return }
  save_move(:drop(shape))
  shots = if history.played.quest is some(quest) {
    storyboard.latest_shots(quest, history.played.tries.last() else return)
  } else {
    storyboard.shots(history.played.study.last() else return)
  }

  projector.show_new(shots)
}

pub fn call_shy_crab() {
  if catch_up() or not @can_call { return }
  save_move(:call_shy_crab)
}

pub fn wait_for_storm() {
  if catch_up() or not @can_call { return }
  shots: List<Shot> = [:storm_gathers(history.played.pool()), :storm_breaks(history.dealt.pool)]
  save_move(:wait_for_storm)
  projector.show_new(shots)
}

fn save_move(move: Move) {
  save(Session { ..saving.session, moves: history.moves + [move] })
}
