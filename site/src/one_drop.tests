// Tries of one drop, as the page plays them.
import test_tabs { css, open_tab, wait }
import ./player { caption_shown, homes_shown, make, reach_the_task, shell_drawn, wave_caption }

with test_tabs

test "a failed try plays out, and then a wave puts everyone back" {
  tab = open_tab("/")
  reach_the_task(tab)
  before = homes_shown(tab)
  make(tab, "3 medium slit")
  tab.click("Drop it")
  wait(8s)
  expect homes_shown(tab)[3] == "3 medium slit"
  wait(1s)
  expect caption_shown(tab) == wave_caption
  expect tab.count(css(".wave")) == 1 and homes_shown(tab) == before
  wait(2s)
  expect homes_shown(tab) == before and tab.is_visible("2 tries left")
  expect tab.count(css(".wave")) == 0

  // The try's two vacancies are still evidence, though Bruno didn't inspect the shell that he left.
  expect tab.texts(css("summary")) == ["6 clues", "6 clues", "6 clues", "5 clues"]
}

test "Pip gets her shell secondhand, and the count of tries doesn't give that away early" {
  tab = open_tab("/")
  reach_the_task(tab)
  make(tab, "4 medium round")
  expect tab.texts(css(".forecast b")) == ["Otto → Pip"]
  tab.click("Drop it")
  expect tab.is_visible("2 tries left")
  wait(8s)
  expect caption_shown(tab) == "Only Pip wants it."
  wait(10s)
  expect homes_shown(tab)
    == ["5 medium oval", "4 medium round", "6 medium slit", "2 heavy slit", "3 light round"]
}

test "the glow stays on Pip’s shell while it lies empty, and she’s cheering once it’s hers" {
  tab = open_tab("/")
  reach_the_task(tab)
  make(tab, "4 medium round")
  tab.click("Drop it")
  wait(6s)
  expect shell_drawn(tab, ".prop-vacant:has(.glow)") == "3 light round"
  tab.click("Skip")
  expect tab.texts(css(".mood-cheering .name")) == ["5. Pip"]
}
