import test_tabs { css, open_blank_tab, open_tab, wait }
import ./player { drop_shell, shell_drawn, shells_drawn, still_possible, write_note }

with test_tabs

test "a crab's clues are listed in order, each with the home that it had then" {
  tab = open_tab("/")
  expect tab.count(css("summary")) == 0
  drop_shell(tab, "5 medium oval")
  tab.click(css(".card-otto summary"))
  expect tab.texts(css(".card-otto h3")) == ["2. Otto in 3 light round"]
  expect tab.texts(css(".card-otto summary")) == ["4 clues"]
  expect tab.texts(css(".card-otto li span")) == [
    "5 medium oval while in 6 medium slit",
    "2 heavy slit while in 6 medium slit",
    "3 light round while in 6 medium slit",
    "5 medium slit while in 3 light round",
  ]
  expect shells_drawn(tab, ".card-otto li")
    == ["5 medium oval", "2 heavy slit", "3 light round", "5 medium slit"]
  expect shell_drawn(tab, ".card-otto .portrait") == "3 light round"
  expect tab.texts(css(".card-otto li b"))
    == ["I want it!", "Too heavy", "I want it!", "Opening too narrow"]
}

test "the notebook crosses out what the clues rule out, and that can be switched off" {
  tab = open_tab("/")
  expect still_possible(tab, "otto") == "4 5 6 7 8 light medium heavy slit oval round"
  drop_shell(tab, "5 medium oval")

  // Otto has lived in a 6 and inspected a 2, so he's a 4. He found heavy worse than medium, but
  // medium no worse than light. A slit was worse than round, which leaves only round.
  expect still_possible(tab, "otto") == "4 medium round"
  expect tab.attribute("Otto: light", "aria-description") == "Ruled out"
  expect tab.attribute("Otto: medium", "aria-description") is none
  tab.click("Cross out what’s ruled out")
  expect tab.count(css(".ruled-out")) == 0
}

test "the notebook doesn't give a chain away before it has been watched" {
  tab = open_tab("/")
  tab.click("Drop it")
  wait(5s)
  expect tab.count(css("summary")) == 0
  expect tab.texts(css(".card-mabel h3")) == ["1. Mabel in 2 heavy slit"]
  wait(20s)
  expect tab.count(css("summary")) == 4
  expect tab.texts(css(".card-mabel h3")) == ["1. Mabel in 5 medium oval"]
}

test "a note that a clue contradicts is pointed out, along with that clue" {
  tab = open_tab("/")
  drop_shell(tab, "5 medium oval")
  tab.click(css(".card-otto summary"))
  write_note(tab, "Otto", "4 light round")
  expect tab.texts(css(".conflict")) == ["That doesn’t fit what you’ve seen of Otto."]
  expect tab.texts(css(".against b")) == ["Opening too narrow"]
  tab.click("Cross out what’s ruled out")
  expect tab.count(css(".conflict")) == 1 and tab.count(css(".against")) == 1
  tab.click("Otto: medium")
  expect tab.count(css(".conflict")) == 0 and tab.count(css(".against")) == 0
}

test "a half-written note, made during a chain, outlasts a reload" {
  tab = open_tab("/")
  tab.click("Drop it")
  tab.click("Juno: size 6")
  tab.click("Juno: round")
  expect tab.is_visible("Skip")
  tab.reload()
  expect tab.is_checked("Juno: size 6") and tab.is_checked("Juno: round")
  expect tab.count(css(".notebook .choice input:checked")) == 2
}

test "on a small phone, the count of clues doesn't cover a crab's home" {
  tab = open_tab("/?pool=cove-7")
  drop_shell(tab, "5 medium oval")
  tab.resize(320, 640)
  home = tab.bounding_box(css(".card-otto h3 small"))
  expect not home.overlaps(tab.bounding_box(css(".card-otto summary")))
}

test "no part of a card covers another, at any width, with a mouse or a touch screen" {
  set_time_limit(120s)
  tab = open_blank_tab()
  if each(false, true) { tab.add_touch_screen() }
  tab.visit("/?pool=reef-3")
  for size in 3..=7 { drop_shell(tab, "{size} medium round") }

  // Those drops give the longest kind of heading, and counts of two digits.
  expect tab.has_text(css(".card-mabel h3, .card-bruno h3"), "medium round")
  expect tab.texts(css("summary")).all(count => count.size == "10 clues".size)

  for width in 320..=1400 by 40 {
    tab.resize(width, 800)
    parts = tab.bounding_boxes(css(".crab-card :is(.portrait, h3 small, summary, .choice)"))
    for index, part in parts {
      expect not parts[..index].any(earlier => earlier.overlaps(part))
    }
  }
}
