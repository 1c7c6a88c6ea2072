// Pausing a chain, and stepping through it.
import random
import test_tabs { BrowserTab, css, open_tab, wait }
import ./chain_kinds { ChainKind, open_chain }
import ./player {
  begin_storm_early, buttons_shown, caption_shown, captions_played, count_shown, drop_next,
  drop_shell, make, replay_first_drop, step_through, write_right_notes,
}
import ./setup { first_pool, first_storm, open_game, saved_text }

with test_tabs

const landing = "A new shell lands: 5 medium oval."
const inspection = "Mabel, Otto, Juno and Bruno inspect the new shell."
const contest = "Mabel wants it, and outranks Otto and Juno."

fn press_next(tab: BrowserTab, times: Int) {
  for _ in 0..times { tab.click("Next") }
}

test "Pause holds the caption and the crabs' words, Next steps, and Play carries on" {
  tab = replay_first_drop()
  wait(1s)
  tab.click("Pause")
  wait(1m)
  expect caption_shown(tab) == inspection and count_shown(tab) == "" and tab.is_focused("Play")
  expect tab.texts(css(".speech .words")) == ["I want it!", "I want it!", "I want it!", "Too big"]
  tab.click("Next")
  expect caption_shown(tab) == contest and count_shown(tab) == ""
  tab.click("Next")
  expect caption_shown(tab) == "Mabel moves in, and leaves behind 2 heavy slit."
  expect count_shown(tab) == "Move 1 of 4"
  tab.click("Play")
  expect tab.is_focused("Pause")
  expect captions_played(tab).size == 12
  expect caption_shown(tab).starts_with("That made 4 moves.")
}

test "Next pauses a chain that was playing, and ends it from the last caption" {
  tab = replay_first_drop()
  expect buttons_shown(tab) == ["Pause", "Next", "Skip"]
  tab.click("Next")
  wait(1m)
  expect caption_shown(tab) == inspection and buttons_shown(tab) == ["Play", "Next", "Skip"]
  press_next(tab, 5)
  expect caption_shown(tab) == "Bruno moves in, and leaves behind 3 light round."
  expect count_shown(tab) == "Move 2 of 4"
  press_next(tab, 8)
  expect caption_shown(tab) == "Nobody wants it, so the tide takes it." and tab.is_focused("Next")
  expect count_shown(tab) == "Move 4 of 4"
  tab.click("Next")
  expect buttons_shown(tab) == [] and count_shown(tab) == "" and tab.is_visible("5 shells left")
}

test "Play gives a caption its whole time, however often it has been paused" {
  tab = replay_first_drop()
  wait(1s)
  for button in ["Pause", "Play", "Pause", "Play"] {
    wait(500ms)
    tab.click(button)
  }

  wait(2100ms)
  expect caption_shown(tab) == inspection
  wait(200ms)
  expect caption_shown(tab) == contest
}

test "a paused chain still counts as playing, and its pause outlasts neither Skip nor a reload" {
  tab = replay_first_drop()
  tab.click("Pause")
  saved = saved_text(tab)
  tab.press_in("Drop it", "enter")
  expect tab.is_visible("Play") and tab.is_visible("5 shells left")
  tab.click("Skip")
  expect buttons_shown(tab) == []
  tab.click("Replay Drop 1")
  wait(1s)
  expect caption_shown(tab) == inspection
  tab.click("Pause")
  tab.reload()
  expect buttons_shown(tab) == [] and caption_shown(tab).starts_with("That made 4 moves.")
  expect saved_text(tab) == saved
}

test "a replay that takes a paused chain's place starts from the top, unpaused" {
  tab = replay_first_drop()
  press_next(tab, 2)
  tab.click("Replay Drop 1")
  expect caption_shown(tab) == landing and tab.is_visible("Pause")
  wait(1s)
  expect caption_shown(tab) == inspection
}

test "the storm can be paused and stepped through" {
  tab = open_tab("/")
  write_right_notes(tab)
  begin_storm_early(tab)
  tab.click("Pause")
  wait(1m)
  expect caption_shown(tab) == "The sky darkens. Here comes the storm!" and count_shown(tab) == ""
  tab.click("Next")
  expect caption_shown(tab) == "The storm puts every crab back in the shell that it was dealt."
  expect tab.is_visible("Pip is hiding") and count_shown(tab) == ""
  tab.click("Next")
  expect tab.is_visible("Pip wants Mabel’s shell")
  expect tab.texts(css("figcaption")) == ["2 heavy slit"]
}

test "a winning try that's paused keeps the notes locked and the ending back" {
  tab = open_game(first_storm)
  drop_shell(tab, "3 medium slit")
  make(tab, "4 heavy oval")
  drop_next(tab)
  while not caption_shown(tab).starts_with("Nobody wants it") { tab.click("Next") }
  wait(1m)
  expect tab.is_disabled("Otto: light") and tab.count(css(".outcome, .truth")) == 0
  tab.click("Next")
  expect tab.texts(css(".outcome h2")) == ["Pip is home! 3 of 3 stars"]
}

// Like `captions_played`, but with presses at random. No wait is as long as a caption.
fn captions_meddled_with(tab: BrowserTab, seed: Int) -> List<Text> {
  var rng = random.stream(seed, 0), captions = List<Text>()
  while tab.is_visible("Skip") {
    if captions.last() != caption_shown(tab) { captions.push(caption_shown(tab)) }
    match rng.below(4) {
      0 => tab.click("Next")
      1 => tab.click(buttons_shown(tab)[0])
      else => wait(850ms)
    }
  }

  captions
}

test "any chain shows the same captions and leaves the same game, watched, stepped or both" {
  set_time_limit(120s)
  kind = each(ChainKind.all)
  before = first_pool(kind.moves_before())
  watched = open_chain(kind, before, browser: "watched")
  captions = captions_played(watched)
  stepped = open_chain(kind, before, browser: "stepped")
  expect step_through(stepped).map(each => each.0) == captions
  mixed = open_chain(kind, before, browser: "mixed")
  expect captions_meddled_with(mixed, captions.size) == captions
  wait(5s)
  for tab in [stepped, mixed] {
    expect tab.screen() == watched.screen()
    expect saved_text(tab) == saved_text(watched)
  }
}
