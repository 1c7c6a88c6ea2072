// A tab that was frozen misses what the others save, and catches up at its next click.
import json
import test_tabs { BrowserTab, css, open_tab }
import ./player {
  caption_shown, drop_shell, homes_shown, pool_name, reach_the_task, start_pool, write_right_notes,
}
import ./setup { first_pool, first_storm, later_saves, open_game, saved_text, store_text }

with test_tabs

// Gives `tab` the other's save without telling it, as if it had been frozen at the time.
fn miss_save(tab: BrowserTab, other: BrowserTab) {
  store_text(tab, saved_text(other), is_heard: false)
}

test "a tab that missed the end of the game can't change a note" {
  (tab, other) = (open_tab("/"), open_tab("/", browser: "other"))
  reach_the_task(tab)
  reach_the_task(other)
  drop_shell(other, "4 medium round")
  miss_save(tab, other)
  tab.click("Otto: light")
  expect tab.texts(css(".outcome h2")) == ["Pip is home! 3 of 3 stars"]
  expect tab.is_checked("Otto: medium") and not tab.is_checked("Otto: light")
}

test "a tab that missed a drop catches up, and spends nothing on a pool that it didn't show" {
  (tab, other) = (open_tab("/"), open_tab("/", browser: "other"))
  drop_shell(other, "5 medium oval")
  miss_save(tab, other)
  tab.click("Drop it")
  expect homes_shown(tab) == homes_shown(other) and tab.is_visible("5 shells left")
  tab.click("Drop it")
  expect tab.is_visible("4 shells left")
}

test "a tab that missed the first drop doesn't spend the second on its own first shell" {
  (tab, other) = (open_game(first_storm), open_game(first_storm, browser: "other"))
  drop_shell(other, "4 heavy oval")
  miss_save(tab, other)
  tab.click("Drop the first")
  expect caption_shown(tab) == "Try 1 of 3: the second drop is next."
}

test "a tab that missed the start of another pool doesn't end that one's study" {
  (tab, other) = (open_tab("/"), open_tab("/?pool=cove-7", browser: "other"))
  write_right_notes(tab)
  tab.click("Call Pip")
  miss_save(tab, other)
  tab.click("End the study")
  expect tab.is_visible("Cove #7") and tab.is_visible("Pip is hiding")
}

test "a tab that missed part of a note doesn't erase it" {
  (tab, other) = (open_tab("/"), open_tab("/", browser: "other"))
  other.click("Otto: size 4")
  other.click("Otto: medium")
  miss_save(tab, other)
  tab.click("Otto: round")
  expect tab.is_checked("Otto: size 4") and tab.is_checked("Otto: medium")
}

test "a tab that missed the start of a game warns before a new pool ends it" {
  (tab, other) = (open_tab("/"), open_tab("/", browser: "other"))
  reach_the_task(other)
  miss_save(tab, other)
  start_pool(tab, 2)
  expect pool_name(tab) == "Shallows #1"
  expect tab.is_visible("This ends your game in Shallows #1.")
  tab.click("Wade in")
  expect pool_name(tab) == "Shallows #2"
}

// The clicks that lead to each kind of save.
const ways_to_save: List<List<Text>> = [
  ["Otto: light"],
  ["Cross out what’s ruled out"],
  ["Drop it"],
  ["Call Pip", "End the study"],
  ["Wait for the storm", "End the study"],
  ["New pool", "Wade in"],
]

test "whatever save a tab missed, its next click keeps that save, and shows it" {
  set_time_limit(120s)
  (missed, clicks) = (json.encode(each(later_saves())), each(ways_to_save))

  // With full notes and no moves, every control can be used.
  tab = open_game(first_pool([]))
  store_text(tab, missed, is_heard: false)
  for target in clicks { tab.click(target) }
  expect saved_text(tab) == missed
  tab.press("escape")
  expect tab.screen() == open_tab("/").screen()
}
