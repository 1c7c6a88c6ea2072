// Pausing a chain, and stepping through it.
import test_tabs { BrowserTab, css, open_tab, wait }
import ./player {
  caption_shown, captions_played, drop_next, drop_shell, make, open_storm, write_right_notes,
}

with test_tabs

const landing = "A new shell lands: 5 medium oval."
const inspection = "Mabel, Otto, Juno and Bruno inspect the new shell."
const contest = "Mabel wants it, and outranks Otto and Juno."

fn buttons_shown(tab: BrowserTab) -> List<Text> { tab.texts(css(".caption button")) }

fn press_next(tab: BrowserTab, times: Int) {
  for _ in 0..times { tab.click("Next") }
}

fn replay_first_drop() -> BrowserTab {
  tab = open_tab("/")
  drop_shell(tab, "5 medium oval")
  tab.click("Replay Drop 1")
  tab
}

test "Pause holds the caption and the crabs' words, Next steps, and Play carries on" {
  tab = replay_first_drop()
  wait(1s)
  tab.click("Pause")
  wait(1m)
  expect caption_shown(tab) == inspection and tab.is_focused("Play")
  expect tab.texts(css(".speech .words")) == ["I want it!", "I want it!", "I want it!", "Too big"]
  tab.click("Next")
  expect caption_shown(tab) == contest
  tab.click("Next")
  expect caption_shown(tab) == "Mabel moves in, and leaves behind 2 heavy slit."
  tab.click("Play")
  expect tab.is_focused("Pause")
  expect captions_played(tab).size == 12
  expect caption_shown(tab).starts_with("That made 4 moves.")
}

test "Next pauses a chain that was playing, and ends it from the last caption" {
  tab = replay_first_drop()
  expect buttons_shown(tab) == ["Pause", "Next", "Skip"]
  tab.click("Next")
  wait(1m)
  expect caption_shown(tab) == inspection and buttons_shown(tab) == ["Play", "Next", "Skip"]
  press_next(tab, 5)
  expect caption_shown(tab) == "Bruno moves in, and leaves behind 3 light round."
  press_next(tab, 8)
  expect caption_shown(tab) == "Nobody wants it, so the tide takes it." and tab.is_focused("Next")
  tab.click("Next")
  expect buttons_shown(tab) == [] and tab.is_visible("5 shells left")
}

test "Play gives a caption its whole time, however often it has been paused" {
  tab = replay_first_drop()
  wait(1s)
  for button in ["Pause", "Play", "Pause", "Play"] {
    wait(500ms)
    tab.click(button)
  }

  wait(2100ms)
  expect caption_shown(tab) == inspection
  wait(200ms)
  expect caption_shown(tab) == contest
}

test "a paused chain still counts as playing, and its pause outlasts neither Skip nor a reload" {
  tab = replay_first_drop()
  tab.click("Pause")
  saved = tab.stored(:local, "one-empty-shell")
  tab.press_in("Drop it", "enter")
  expect tab.is_visible("Play") and tab.is_visible("5 shells left")
  tab.click("Skip")
  expect buttons_shown(tab) == []
  tab.click("Replay Drop 1")
  wait(1s)
  expect caption_shown(tab) == inspection
  tab.click("Pause")
  tab.reload()
  expect buttons_shown(tab) == [] and caption_shown(tab).starts_with("That made 4 moves.")
  expect tab.stored(:local, "one-empty-shell") == saved
}

test "a replay that takes a paused chain's place starts from the top, unpaused" {
  tab = replay_first_drop()
  press_next(tab, 2)
  tab.click("Replay Drop 1")
  expect caption_shown(tab) == landing and tab.is_visible("Pause")
  wait(1s)
  expect caption_shown(tab) == inspection
}

test "a pause belongs to its tab, lasts through another's note, and ends with another's drop" {
  (first, second) = (replay_first_drop(), open_tab("/"))
  first.click("Next")
  second.click("Otto: size 4")
  wait(10s)
  expect first.is_checked("Otto: size 4") and first.is_visible("Play")
  expect caption_shown(first) == inspection and buttons_shown(second) == []
  make(second, "4 heavy oval")
  drop_next(second)
  expect buttons_shown(first) == [] and first.is_visible("4 shells left")
  wait(1s)
  expect second.is_visible("Pause") and caption_shown(second).ends_with("the new shell.")
}

test "the storm can be paused and stepped through" {
  tab = open_tab("/")
  write_right_notes(tab)
  for button in ["Wait for the storm", "End the study", "Pause"] { tab.click(button) }
  wait(1m)
  expect caption_shown(tab) == "The sky darkens. Here comes the storm!"
  tab.click("Next")
  expect caption_shown(tab) == "The storm puts every crab back in the shell that it was dealt."
  expect tab.is_visible("Pip is hiding")
  tab.click("Next")
  expect tab.is_visible("Pip wants Mabel’s shell")
  expect tab.texts(css("figcaption")) == ["2 heavy slit"]
}

test "a winning try that's paused keeps the notes locked and the ending back" {
  tab = open_storm()
  drop_shell(tab, "3 medium slit")
  make(tab, "4 heavy oval")
  drop_next(tab)
  while not caption_shown(tab).starts_with("Nobody wants it") { tab.click("Next") }
  wait(1m)
  expect tab.is_disabled("Otto: light") and tab.count(css(".outcome, .truth")) == 0
  tab.click("Next")
  expect tab.texts(css(".outcome h2")) == ["Pip is home! 3 of 3 stars"]
}
