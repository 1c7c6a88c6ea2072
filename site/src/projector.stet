// Plays a chain or the storm in the pool, by the clock or a step at a time. It never changes the
// game.
import ./address { Address }
import ./game { Move }
import ./playback { Playback }
import ./saving
import ./storyboard { Shot }

data Showing {
  playback: Playback,
  is_new: Bool,
  // The game's progress when this started to play.
  began_at: (Address, List<Move>),
}

var showing: Showing? = none

// A chain that's paused still counts as playing.
pub live is_playing = @showing is not none
pub live is_paused = @is_playing and not run_clock.running
pub live shot: Shot? = @showing?.playback.shot()
pub live tally = if @showing is some(now) { now.playback.tally(is_new: now.is_new) } else { none }

// A drop or a storm is saved at once, but its outcome is kept off the page until it has been
// watched.
pub live is_in_suspense = @showing is some(now) and now.is_new

// Shows the drop or the storm that has just been saved.
pub fn show_new(shots: List<Shot>) { show(shots, is_new: true) }

// Shows a chain from the diary, or the answer.
pub fn replay(shots: List<Shot>) { show(shots, is_new: false) }

fn show(shots: List<Shot>, is_new: Bool) {
  scroll_to_pool()
  @showing = Showing { playback: Playback(shots), is_new, began_at: saving.progress }
  run_clock()
}

// The way to a chain's buttons, above all by keyboard, may have scrolled the pool away.
fn scroll_to_pool() { Window.scroll_into_view("pool") }

// A chain is paused whenever this isn't running.
action run_clock() {
  restart if running

  loop {
    duration = @shot?.duration() else return
    await sleep(duration)
    advance()
  }
}

fn advance() {
  if edit @showing is some(now) and now.playback.advance() { return }
  @showing = none
}

pub fn toggle_pause() {
  scroll_to_pool()
  if @is_paused { run_clock() } else { run_clock.stop() }
}

pub fn step() {
  scroll_to_pool()
  run_clock.stop()
  advance()
}

pub fn skip() {
  run_clock.stop()
  @showing = none
}

// A chain plays on through another tab's notes, and ends only if the game itself has changed.
pub fn skip_if_game_changed() {
  if @showing is some(now) and now.began_at != saving.progress { skip() }
}
