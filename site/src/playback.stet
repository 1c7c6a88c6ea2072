// How far the page has got through a chain or the storm.
import ./storyboard { Shot }

pub type Playback { shots: List<Shot>, at: Size }
  claim @at < @shots.size

pub fn Playback.new(take shots: List<Shot>) -> Playback {
  require not shots.is_empty()
  claim result.shots == shots and result.at == 0

  Playback { shots, at: 0 }
}

pub fn Playback.shot(self) -> read Shot { @shots[@at] }

// Returns false at the last shot. The clock and Next have only this way to go on, so neither can
// miss a shot or repeat one.
pub fn Playback.advance(edit self) -> Bool {
  claim result == (old @at < @shots.size - 1)
  claim @shots == old @shots and @at == old @at + (if result { 1 } else { 0 })

  if @at == @shots.size - 1 { return false }
  @at += 1
  true
}

pub data Tally { made: Int, total: Int? }

// A new drop's total would tell what the crabs haven't yet been seen to do, so it waits for the
// tide, when there are no more moves to come.
pub fn Playback.tally(self, is_new: Bool) -> Tally? {
  spec so_far = @shots[..@at + 1].count(Shot.is_move)
  claim (result is not none) == (@shots[@at] is :of_chain(_, _) and so_far > 0)
  claim if result is some(tally) { tally.made == so_far }
  claim if result is some(tally) and not is_new { tally.total == @shots.count(Shot.is_move) }

  beat = try @shot().beat()
  made = @shots[..@at + 1].count(Shot.is_move)
  if made == 0 { return none }
  if not is_new { return Tally { made, total: @shots.count(Shot.is_move) } }
  Tally { made, total: if beat == :washed_away { made } else { none } }
}

// Two new drops that have gone alike so far have the same count, whatever is still to come.
pub proof fn tells_nothing_ahead(one: Playback, other: Playback) {
  require one.at == other.at
  require every index in 0..=one.at { one.shots[index].beat() == other.shots[index].beat() }
  claim one.tally(is_new: true) == other.tally(is_new: true)
}

pub fn Tally.label(self) -> Text {
  total = @total else return "Move {@made}"
  "Move {@made} of {total}"
}
