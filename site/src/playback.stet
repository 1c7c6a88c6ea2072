// How far the page has got through a chain or the storm.
import ./storyboard { Shot }

pub type Playback { shots: List<Shot>, at: Size }
  claim @at < @shots.size

pub fn Playback.new(take shots: List<Shot>) -> Playback {
  require not shots.is_empty()
  claim result.shots == shots and result.at == 0

  Playback { shots, at: 0 }
}

pub fn Playback.shot(self) -> read Shot {
  claim result == @shots[@at]

  @shots[@at]
}

// Returns false at the last shot. The clock and Next have only this way to go on, so neither can
// miss a shot or repeat one.
pub fn Playback.advance(edit self) -> Bool {
  claim result == (old @at < @shots.size - 1)
  claim @shots == old @shots and @at == old @at + (if result { 1 } else { 0 })

  if @at == @shots.size - 1 { return false }
  @at += 1
  true
}
