// Keeps the game in the browser's storage, and follows what other tabs save there.
import storage
import ./address { Address }
import ./projector
import ./session { Session }

const save_key = "one-empty-shell"

// A slot stops hearing other tabs once a save of its own has failed. So `saved` is only read, and
// `writer` only written.
live saved = storage.slot(save_key, Session(:shallows, 1), on.outside_change: follow_other_tab())
live writer = storage.slot(save_key, Session(:shallows, 1))

// This tab's game, for as long as it's ahead of the saved one.
var unsaved: Session? = none
pub live session = @unsaved else @saved.value
pub live pool_address = Address { level: @session.level, number: @session.number }

// This changes whenever the game moves on or is replaced, but not when a note does.
pub live progress = (@pool_address, @session.moves)

// A tab that was frozen misses what the others save. This catches up, and returns true if anything
// had changed, in which case the player's click was meant for a page that was out of date.
pub fn catch_up() -> Bool {
  shown = copy @session
  @saved.read_again()
  if @notice == :not_needed and is_save_lost() { @notice = :showing }
  shown != @session
}

// A claim in app.stet allows this only after `catch_up` has found nothing.
pub fn save(next: Session) {
  @writer.set(next)
  @saved.read_again()
  @unsaved = if @writer.has_failed { next } else { none }
}

fn follow_other_tab() {
  // Another tab's game wins over unsaved play, but storage that was cleared has none.
  if @saved.found is not none { @unsaved = none }
  projector.skip_if_game_changed()
}

// The notice of a lost save. It's a var, since it has to outlast the text that couldn't be read,
// which the next save replaces.
pub type Notice = not_needed | showing | dismissed

pub var notice: Notice = if is_save_lost() { :showing } else { :not_needed }

// A tab that already has a game keeps it, so only one that doesn't loses anything to bad text.
fn is_save_lost() -> Bool {
  @saved.is_unreadable and @saved.found is none and @unsaved is none
}

pub fn dismiss_notice() { @notice = :dismissed }
