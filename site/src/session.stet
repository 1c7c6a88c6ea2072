// All that's saved of a game. The rest is worked out again from the pool's number and the moves,
// so no saved text can put the pool in a state that the rules forbid.
import json { Json }
import ./deal { Level, PoolNumber }
import ./game { Move }

pub data Session { level: Level = :shallows, number: PoolNumber = 1, moves: List<Move> = [] }

pub Session is Json
