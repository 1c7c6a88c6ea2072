// Rebuilds the game from the pool's number and the saved moves. That can be ahead of what the
// player has watched, so only state.stet may use this, and the views read `state.seen`.
import ./deal { Deal }
import ./game { Game }
import ./saving
import ./secret { Secret }

// Each of these is worked out again only if what it reads has changed, so a note rebuilds nothing.
live level = saving.session.level
live number = saving.session.number
pub live moves = saving.session.moves
pub live dealt = Deal(@level, @number)

// The study's drops and the move that ended it. The storm's task takes a search to set, so these
// aren't played again for each drop of a try.
live study_moves = @moves[
  ..@moves.find_where(move => move is not :drop(_)).map(at => at + 1) else @moves.size
].list()

live studied = rebuild_study(@study_moves.size)
pub live played = rebuild(@moves.size)

pub fn before_latest_move() -> Game { rebuild(max(@moves.size - 1, 0)) }

// These two play only moves that the player has made, so they can't be asked what another would do.
fn rebuild_study(move_count: Size) -> Game {
  claim never uses Secret.open except [Deal.new, Game.play]

  var game = Game(@dealt, @level.shell_count)
  for move in @study_moves[..move_count] { game.play(move) }
  game
}

fn rebuild(move_count: Size) -> Game {
  claim never uses Secret.open except [Deal.new, Game.play]

  if move_count < @study_moves.size { return rebuild_study(move_count) }
  var game = copy @studied
  for move in @moves[@study_moves.size..move_count] { game.play(move) }
  game
}
