import test_tabs { BrowserTab, css, open_tab }
import ./helpers { first_ideals }
import ./player {
  begin_storm_early, call_pip_early, caption_shown, diary_shown, drop_shell, place_of,
  reach_the_task, shell_drawn, write_note, write_right_notes,
}

with test_tabs

test "Pip can be called only when every crab has a full note" {
  tab = open_tab("/")
  write_note(tab, "Mabel", "4 heavy oval")
  tab.click("Otto: size 4")
  expect tab.is_visible("1 of 4 noted.") and tab.is_disabled("Call Pip")
  write_right_notes(tab)
  expect not tab.is_disabled("Call Pip")
  tab.click("Drop it")
  expect tab.is_disabled("Call Pip")
}

test "the player can think better of ending the study early" {
  tab = open_tab("/")
  write_right_notes(tab)
  tab.click("Call Pip")
  expect tab.is_visible("You still have 6 shells to study the crabs with.")
  tab.press("escape")
  expect tab.is_visible("Pip is hiding") and tab.is_visible("6 shells left")
}

test "when the shells run out, none can be dropped, and Pip comes without a question" {
  tab = open_tab("/")
  for _ in 0..6 { drop_shell(tab, "9 light slit") }
  expect caption_shown(tab) == "Nobody moved. Finish your notes, and then call Pip."
  tab.press_in("Drop it", "enter")
  expect not tab.is_visible("Skip") and tab.is_visible("0 shells left")
  write_right_notes(tab)
  tab.click("Call Pip")
  expect tab.is_visible("3 tries left")
  expect tab.is_visible("For a star, do it in a chain of 6 moves, counting Pip’s.")
}

test "Pip asks for a shell that's in the pool now, and it glows" {
  tab = open_tab("/")
  expect tab.count(css(".glow")) == 0 and tab.count(css(".mood-hiding")) == 1
  reach_the_task(tab)
  expect tab.is_visible("Pip wants Otto’s shell")
  expect tab.texts(css("figcaption")) == ["3 light round"]
  expect shell_drawn(tab, ".quest figure") == "3 light round"
  expect shell_drawn(tab, ".quest .portrait") == "1 light round"
  expect place_of(tab, ".prop:has(.glow)") == place_of(tab, ".crab-otto")
  expect tab.count(css(".mood-hiding")) == 0 and tab.count(css(".rewound")) == 0
}

test "a pool with nothing left to want is wound back, and the page says so" {
  tab = open_tab("/")
  for ideal in first_ideals { drop_shell(tab, ideal) }
  write_right_notes(tab)
  call_pip_early(tab)
  expect tab.texts(css(".rewound"))
    == ["No drop could free a shell in the pool that you left, so a wave undid your last drop."]
  expect tab.is_visible("Pip wants Bruno’s shell")
  expect diary_shown(tab).map(title => title.ends_with("undone by a wave"))
    == [true, false, false, false]
}

test "if several drops have to be undone, the page counts them and the diary marks each" {
  tab = open_tab("/")
  for ideal in first_ideals { drop_shell(tab, ideal) }
  drop_shell(tab, "9 light slit")
  write_right_notes(tab)
  call_pip_early(tab)
  expect tab.has_text(css(".rewound"), "so a wave undid your last 2 drops.")

  // Nobody moved in the last drop, so there was nothing in it for the wave to undo.
  expect diary_shown(tab).map(title => title.ends_with("undone by a wave"))
    == [false, true, false, false, false]
}

fn instruction(owner: Str) -> Text {
  "She won’t touch any other. With one drop, get {owner} to move out of it. Others may move in and "
    + "out, and she takes it once nobody else wants it."
}

test "Pip's instruction allows for a win in which another crab has her shell first" {
  tab = open_tab("/?pool=shallows-2")
  write_right_notes(tab)
  call_pip_early(tab)
  expect tab.texts(css(".request p"))
    == [instruction("Otto"), "For a star, do it in a chain of 6 moves, counting Pip’s."]
  drop_shell(tab, "5 medium oval")
  expect tab.texts(css(".taker"))
    == ["Otto", "Juno", "Bruno", "Juno", "Pip", "Bruno"].map(name => "{name} took it")
  expect tab.has_text(css(".outcome h2"), "Pip is home!")
}

test "a storm whose try is one drop has the same instruction" {
  tab = open_tab("/?pool=shallows-3897")
  write_right_notes(tab)
  begin_storm_early(tab)
  tab.click("Skip")
  expect tab.texts(css(".request p")).first() == instruction("Otto")
}

// Returns all that Pip's panel says once she has been called, after one drop.
fn task_after(tab: BrowserTab, dropped: Str) -> List<Text> {
  drop_shell(tab, dropped)
  write_right_notes(tab)
  call_pip_early(tab)
  tab.texts(css(".quest"))
}

fn task_for(owner: Str, wanted: Str) -> Text {
  "Pip wants {owner}’s shell {instruction(owner)} For a star, do it in a chain of 2 moves, "
    + "counting Pip’s. {wanted}"
}

test "Pip's panel names and draws no part of the answer" {
  tab = open_tab("/")
  expect task_after(tab, "5 medium oval") == [task_for("Otto", "3 light round")]
  expect tab.count(css(".quest .shell-art")) == 2
  expect shell_drawn(tab, ".quest .portrait") == "1 light round"
  expect shell_drawn(tab, ".quest figure") == "3 light round"
}

test "nor does it tell when the answer is the owner's ideal" {
  expect task_after(open_tab("/"), "4 heavy slit") == [task_for("Mabel", "4 heavy slit")]
}

test "Pip's request has the panel's width, with the pictures clear of it" {
  tab = open_tab("/")
  reach_the_task(tab)
  for width in [1920, 1440, 1100, 390] {
    tab.resize(width, 900)
    panel = tab.bounding_box(css(".quest"))
    for line in tab.bounding_boxes(css(".quest :is(h2, p)")) {
      // The panel has 16 pixels of padding on each side.
      expect line.width >= panel.width - 32.5
      expect not tab.bounding_boxes(css(".quest svg")).any(picture => picture.overlaps(line))
    }
  }
}
