import test_tabs { BrowserTab, css, open_tab, wait }
import ./player {
  call_pip_early, caption_shown, click_if_possible, drop_shell, homes_shown, make, reach_the_task,
  shell_drawn, write_right_notes,
}
import ./setup { saved_text }

with test_tabs

test "a perfect game earns three stars, once its last chain has been watched" {
  tab = open_tab("/")
  reach_the_task(tab)
  make(tab, "4 medium round")
  tab.click("Drop it")
  expect tab.count(css(".outcome")) == 0 and tab.count(css(".truth")) == 0
  tab.click("Skip")
  expect tab.texts(css(".outcome h2")) == ["Pip is home! 3 of 3 stars"]
  expect tab.texts(css(".earned"))
    == ["4 of 4 notes right", "Rehoused on try 1 of 3", "2 moves, the longest chain there was"]
  expect shell_drawn(tab, ".outcome .portrait") == "3 light round"
  expect tab.is_disabled("Otto: light") and not tab.is_visible("Watch the answer")
}

test "a wrong note, a second try and a short chain each cost a star" {
  tab = open_tab("/")
  write_right_notes(tab)
  tab.click("Juno: oval")
  call_pip_early(tab)
  drop_shell(tab, "9 light slit")
  drop_shell(tab, "8 heavy round")
  expect tab.texts(css(".outcome h2")) == ["Pip is home! 0 of 3 stars"]
  expect tab.texts(css(".outcome li")) == [
    "3 of 4 notes right",
    "Rehoused on try 2 of 3",
    "3 moves, but dropping 6 light round makes 6",
  ]
  tab.click("Share")
  expect tab.copied() is some(text) and text.contains("Shallows #1: 0 of 3 stars.")
  expect tab.texts(css(".truth")) == [
    "Right: 4 heavy oval",
    "Right: 4 medium round",
    "Not quite. The answer was 6 heavy round",
    "Right: 3 medium slit",
  ]
}

test "after three misses, the answer can be watched, and the game stays lost" {
  tab = open_tab("/")
  reach_the_task(tab)
  for _ in 0..3 { drop_shell(tab, "9 light slit") }
  expect tab.texts(css(".outcome h2")) == ["Pip is still waiting 1 of 3 stars"]
  expect shell_drawn(tab, ".outcome .portrait") == "1 light round"
  expect tab.is_visible("Dropping 3 medium round would have done it, in 2 moves")
  tab.click("Watch the answer")
  wait(8500ms)
  expect caption_shown(tab) == "Pip moves in, and leaves behind 1 light round."
  wait(10s)
  expect homes_shown(tab)[4] == "1 light round"
  expect tab.texts(css(".outcome h2")) == ["Pip is still waiting 1 of 3 stars"]
}

test "the answers in a second tab can't be copied into the notes while the last try plays" {
  tab = open_tab("/")
  reach_the_task(tab)
  tab.click("Juno: oval")
  make(tab, "4 medium round")
  tab.click("Drop it")
  expect open_tab("/").is_visible("Not quite. The answer was 6 heavy round")
  expect tab.is_visible("Juno: round")
  click_if_possible(tab, "Juno: round")
  tab.click("Skip")
  expect tab.texts(css(".outcome h2")) == ["Pip is home! 2 of 3 stars"]
}

const miss = "3 medium slit"
const hit = "4 medium round"

// The tries of each way in which a game can end.
const endings: List<List<Text>> = [[hit], [miss, hit], [miss, miss, hit], [miss, miss, miss]]

// Plays up to the last of these tries, and leaves its chain playing.
fn begin_last_try(tab: BrowserTab, tries: [Text]) {
  reach_the_task(tab)
  for label in tries[..tries.size - 1] { drop_shell(tab, label) }
  make(tab, tries[tries.size - 1])
  tab.click("Drop it")
}

test "once any tab can show the answers, no control changes the game that was saved" {
  set_time_limit(120s)
  tab = open_tab("/")
  begin_last_try(tab, each(endings))
  ended = saved_text(tab)
  expect open_tab("/").count(css(".truth")) == 4

  // These are tried while the last chain plays, during a replay, and with the pool at rest.
  tab.press_in("Drop it", "enter")
  for next in ["Replay Drop 1", "Skip", "How to play"] {
    for note in ["Mabel: size 9", "Otto: light", "Juno: slit"] {
      expect tab.is_visible(note)
      click_if_possible(tab, note)
    }

    expect saved_text(tab) == ended
    tab.click(next)
  }
}

test "which controls are locked during a try doesn't tell whether it will work" {
  (missing, hitting) = (open_tab("/"), open_tab("/", browser: "other"))
  begin_last_try(missing, [miss])
  begin_last_try(hitting, [hit])
  locked = css(`:disabled, [aria-disabled="true"]`)
  expect missing.count(locked) == hitting.count(locked)

  // The miss has given new clues, so the notes have to be open again.
  missing.click("Skip")
  missing.click("Otto: light")
  expect missing.is_checked("Otto: light")
}
