import test_tabs { css, open_tab, wait }
import ./helpers { first_ideals, starting_homes }
import ./player {
  caption_shown, captions_played, diary_shown, drop_shell, homes_shown, make, reach_the_task,
  shells_drawn,
}

with test_tabs

test "the diary has each shell of a chain, and what everyone who came made of it" {
  tab = open_tab("/")
  expect tab.count(css(".nothing-yet")) == 1
  drop_shell(tab, "5 medium oval")
  expect tab.count(css(".nothing-yet")) == 0
  expect tab.texts(css(".which b"))
    == ["5 medium oval", "2 heavy slit", "3 light round", "6 medium slit", "5 medium slit"]
  expect shells_drawn(tab, ".link-in-chain") == tab.texts(css(".which b"))
  expect tab.texts(css(".which small"))
    == ["from you", "from Mabel", "from Bruno", "from Otto", "from Juno"]
  expect tab.texts(css(".link-in-chain:first-child li"))
    == ["Mabel took it", "Otto was outranked", "Juno was outranked", "Bruno: too big"]
  expect tab.texts(css(".link-in-chain:last-child li")) == [
    "Mabel: opening too narrow",
    "Otto: opening too narrow",
    "Bruno: too big",
    "The tide took it",
  ]
}

test "the newest entry is first, and a failed try is marked as undone" {
  tab = open_tab("/")
  reach_the_task(tab)
  drop_shell(tab, "3 medium slit")
  drop_shell(tab, "4 medium round")
  expect diary_shown(tab)
    == ["Try 2 · 2 moves", "Try 1 · 1 move, undone by a wave", "Drop 1 · 4 moves"]
}

test "a replay shows the pool as it was, and changes nothing" {
  tab = open_tab("/")
  drop_shell(tab, "5 medium oval")
  drop_shell(tab, "4 heavy oval")
  now = homes_shown(tab)
  tab.click("Replay Drop 1")
  expect homes_shown(tab) == starting_homes
  expect caption_shown(tab) == "A new shell lands: 5 medium oval."
  wait(30s)
  expect homes_shown(tab) == now and tab.is_visible("4 shells left")
  tab.click("Replay Drop 2")
  expect homes_shown(tab)[0] == "5 medium oval"
  expect caption_shown(tab) == "A new shell lands: 4 heavy oval."
}

test "a replay that interrupts a new chain doesn't lose it" {
  tab = open_tab("/")
  drop_shell(tab, "9 light slit")
  tab.click("Drop it")
  tab.click("Replay Drop 1")
  wait(10s)
  expect diary_shown(tab) == ["Drop 2 · 0 moves", "Drop 1 · 0 moves"]
  expect tab.is_visible("4 shells left")
}

test "a replay that interrupts a paused winning try shows the ending at once, and plays unpaused" {
  tab = open_tab("/")
  reach_the_task(tab)
  make(tab, "4 medium round")
  for button in ["Drop it", "Pause", "Replay Drop 1"] { tab.click(button) }
  expect tab.texts(css(".outcome h2")) == ["Pip is home! 3 of 3 stars"]
  expect tab.texts(css(".truth b")) == first_ideals.map(ideal => "{ideal}")
  expect tab.is_visible("Pause") and captions_played(tab).size == 15
  expect caption_shown(tab) == "Pip settles in. The notebook shows what everyone really wanted."
}
