// The player's guesses, and the chain that they predict.
import json { Json }
import ./pool { Chain, Pool }
import ./shell { Opening, Shape, ShellSize, Weight }

pub data Note { size: ShellSize? = none, weight: Weight? = none, opening: Opening? = none }

pub Note is Json

// The ideal that the note describes, once all three parts are filled in.
pub fn Note.guess(self) -> Shape? {
  Shape { size: try @size, weight: try @weight, opening: try @opening }
}

// What a drop would do if the notes were right. Every crab but the shy one needs a full note, or
// else its real tastes would leak into the answer.
pub fn forecast(pool: Pool, notes: [Note], dropped: Shape) -> Chain? {
  var imagined = pool
  for rank in 0..pool.shy_rank() {
    imagined = imagined.with_wish(rank, :ideal(try notes.get(rank)?.guess()))
  }

  imagined.offer(dropped)
}
