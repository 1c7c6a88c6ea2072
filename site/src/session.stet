// All that's saved of a game. The rest is worked out again from the pool's number and the moves,
// so no saved text can put the pool in a state that the rules forbid.
import json { Json }
import ./deal { Level, PoolNumber }
import ./game { Move }
import ./note { Note }

pub data Session {
  level: Level,
  number: PoolNumber,
  moves: List<Move>,
  notes: List<Note>,
  // Whether the notebook crosses out what's ruled out. Saves have it under this name.
  shows_hints: Bool,
} where notes.size == level.crab_count

pub Session is Json

// Only the easiest level starts with the deductions done for the player.
pub fn Session.new(level: Level, number: PoolNumber) -> Session {
  notes = List.filled(level.crab_count, Note {})
  Session { level, number, moves: [], notes, shows_hints: level == :shallows }
}
