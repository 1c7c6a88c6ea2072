// Tries of one drop, as the page plays them.
import test_tabs { css, open_tab, role, wait }
import ./player {
  begin_storm_early, caption_shown, captions_played, diary_shown, drop_next, drop_shell,
  homes_shown, make, reach_the_task, shell_drawn, wave_caption,
}
import ./setup { noted_alike, open_game }

with test_tabs

test "a failed try plays out, and then a wave puts everyone back" {
  tab = open_tab("/")
  reach_the_task(tab)
  before = homes_shown(tab)
  make(tab, "3 medium slit")
  tab.click("Drop it")
  wait(8s)
  expect homes_shown(tab)[3] == "3 medium slit"
  wait(1s)
  expect caption_shown(tab) == wave_caption
  expect tab.count(css(".wave")) == 1 and homes_shown(tab) == before
  wait(2s)
  expect homes_shown(tab) == before and tab.is_visible("2 tries left")
  expect tab.count(css(".wave")) == 0

  // The try's two vacancies are still evidence, though Bruno didn't inspect the shell that he left.
  expect tab.texts(css("summary")) == ["6 clues", "6 clues", "6 clues", "5 clues"]
}

test "Pip gets her shell secondhand, and the count of tries doesn't give that away early" {
  tab = open_tab("/")
  reach_the_task(tab)
  make(tab, "4 medium round")
  expect tab.texts(css(".forecast b")) == ["Otto → Pip"]
  tab.click("Drop it")
  expect tab.is_visible("2 tries left")
  wait(8s)
  expect caption_shown(tab) == "Only Pip wants it."
  wait(10s)
  expect homes_shown(tab)
    == ["5 medium oval", "4 medium round", "6 medium slit", "2 heavy slit", "3 light round"]
}

test "the glow stays on Pip’s shell while it lies empty, and she’s cheering once it’s hers" {
  tab = open_tab("/")
  reach_the_task(tab)
  make(tab, "4 medium round")
  tab.click("Drop it")
  wait(6s)
  expect shell_drawn(tab, ".prop-vacant:has(.glow)") == "3 light round"
  tab.click("Skip")
  expect tab.texts(css(".mood-cheering .name")) == ["5. Pip"]
}

test "a failed try that moved nobody has no wave, and the third loses the game" {
  tab = open_tab("/")
  reach_the_task(tab)
  expect caption_shown(tab) == "Pip is out! Bring her the glowing shell."
  make(tab, "9 light slit")
  drop_next(tab)
  captions = captions_played(tab)
  expect captions.size == 3 and not captions.has(wave_caption)
  expect diary_shown(tab) == ["Try 1 · 0 moves", "Drop 1 · 4 moves"]
  expect caption_shown(tab)
    == "That didn’t work. Check your notes against the new clues, and try again."
  for _ in 0..2 { drop_shell(tab, "9 light slit") }
  expect caption_shown(tab) == "That was the last try. Pip will wait for another tide."
}

test "a storm whose try is one drop has no pair to plan, and no wave if nobody moved" {
  tab = open_game(noted_alike(:shallows, 3897, "5 medium oval"))
  begin_storm_early(tab)
  tab.click("Skip")
  expect tab.is_visible("Drop it") and tab.count(role(:tab)) == 0
  make(tab, "9 light slit")
  expect tab.texts(css(".caption .forecast b")) == ["nobody moves"]
  drop_next(tab)
  expect not captions_played(tab).has(wave_caption) and tab.is_visible("2 tries left")
}
