// The game in progress, and the chain that's being played back.
import ./address { Address }
import ./deal { Deal }
import ./game { Game, Move }
import ./note { Note }
import ./projector
import ./saving { catch_up, save }
import ./secret { Secret }
import ./session { Session }
import ./shell { Shape }
import ./storyboard { Shot }

pub live level = saving.session.level
live number = saving.session.number
pub live notes = saving.session.notes
pub live crosses_out = saving.session.shows_hints

live dealt = Deal(@level, @number)
pub live shy_rank = @dealt.pool.shy_rank()
live moves = saving.session.moves

// The study's drops and the move that ended it. The storm's task takes a search to set, so these
// aren't played again for each drop of a try.
live study_moves = @moves[
  ..@moves.find_where(move => move is not :drop(_)).map(at => at + 1) else @moves.size
].list()

live studied = replay_study(@study_moves.size)
live played = replay(@moves.size)

// The game as far as the player has seen it.
pub live seen = if projector.is_in_suspense { replay(max(@moves.size - 1, 0)) } else { @played }
pub live solution = @seen.solution()

// Whether starting another pool would throw some of the player's work away.
pub live is_under_way =
  not @seen.is_over() and (not @moves.is_empty() or @notes.any(note => note != Note {}))

// Whether a try is two drops, and whether the next drop is the first of those.
pub live has_pairs = @seen.quest?.drop_count == 2
pub live is_before_pair = @has_pairs and not @seen.is_between_drops()

// A shell of the study is spent as it's dropped, and a try as its last shell is.
live is_spending =
  projector.is_in_suspense and @moves.last() is some(:drop(_)) and not @is_before_pair

pub live chances_left = @seen.chances_left() - (if @is_spending { 1 } else { 0 })
pub live can_drop = @chances_left > 0 and not projector.is_playing

// The try that's playing may have ended the game, and then another tab can show the answers. The
// notes wait for every try, since locking them for just that one would give its outcome away.
pub live is_trying = projector.is_in_suspense and @seen.stage() == :rehousing
pub live can_note = not @is_trying and not @seen.is_over()

pub live full_note_count = @notes.count(note => note.guess() is not none)
pub live has_all_notes = @full_note_count == @notes.size
pub live can_call = @played.stage() == :studying and @has_all_notes and not projector.is_playing

// These two play only moves that the player has made, so they can't be asked what another would do.
fn replay_study(move_count: Size) -> Game {
  claim never uses Secret.open except [Deal.new, Game.play]

  var replayed = Game(@dealt, @level.shell_count)
  for move in @study_moves[..move_count] { replayed.play(move) }
  replayed
}

fn replay(move_count: Size) -> Game {
  claim never uses Secret.open except [Deal.new, Game.play]

  if move_count < @study_moves.size { return replay_study(move_count) }
  var replayed = copy @studied
  for move in @moves[@study_moves.size..move_count] { replayed.play(move) }
  replayed
}

// Returns false if this tab had missed a save, which the player should see before it's replaced.
pub fn start(chosen: Address) -> Bool {
  if catch_up() { return false }
  projector.skip()
  save(Session(chosen.level, chosen.number))
  true
}

fn save_move(move: Move) { save(Session { ..saving.session, moves: @moves + [move] }) }

pub fn set_note(rank: Size, note: Note) {
  if catch_up() or not @can_note { return }
  var next = copy saving.session

  // Another tab may just have started a pool with fewer crabs.
  if rank < next.notes.size { next.notes[rank] = note }
  save(next)
}

pub fn set_crossing_out(is_on: Bool) {
  if catch_up() { return }
  save(Session { ..saving.session, shows_hints: is_on })
}

pub fn drop_shell(shape: Shape) {
  if catch_up() or not @can_drop { return }
  save_move(:drop(shape))
  shots = if @played.quest is some(quest) {
    storyboard.latest_shots(quest, @played.tries.last() else return)
  } else {
    storyboard.shots(@played.study.last() else return)
  }

  projector.show_new(shots)
}

pub fn call_shy_crab() {
  if catch_up() or not @can_call { return }
  save_move(:call_shy_crab)
}

pub fn wait_for_storm() {
  if catch_up() or not @can_call { return }
  shots: List<Shot> = [:storm_gathers(@played.pool()), :storm_breaks(@dealt.pool)]
  save_move(:wait_for_storm)
  projector.show_new(shots)
}
