// How far the page has got through a chain or the storm.
import ./storyboard { Shot }

pub type Playback { shots: List<Shot>, at: Size }
  claim @at < @shots.size

pub fn Playback.new(take shots: List<Shot>) -> Playback {
  require not shots.is_empty()
  claim result.shots == shots and result.at == 0

  Playback { shots, at: 0 }
}

pub fn Playback.shot(self) -> read Shot {
  claim result == @shots[@at]

  @shots[@at]
}

// Returns false at the last shot. The clock and Next have only this way to go on, so neither can
// miss a shot or repeat one.
pub fn Playback.advance(edit self) -> Bool {
  claim result == (old @at < @shots.size - 1)
  claim @shots == old @shots and @at == old @at + (if result { 1 } else { 0 })

  if @at == @shots.size - 1 { return false }
  @at += 1
  true
}

pub data Tally { made: Int, total: Int? }

fn moves_in(shots: [Shot]) -> Int { shots.count(shot => shot.beat() == :swapped) }

// A new drop's total would tell what the crabs haven't yet been seen to do, so it waits for the
// tide, when there are no more moves to come.
pub fn Playback.tally(self, is_new: Bool) -> Tally? {
  beat = try @shot().beat()
  made = moves_in(@shots[..@at + 1])
  if made == 0 { return none }
  if not is_new { return Tally { made, total: moves_in(@shots) } }
  Tally { made, total: if beat == :washed_away { made } else { none } }
}

pub fn Tally.label(self) -> Text {
  total = @total else return "Move {@made}"
  "Move {@made} of {total}"
}
