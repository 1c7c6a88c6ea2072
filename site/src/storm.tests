// Choosing the storm, and what it leaves.
import test_tabs { css, open_tab, wait }
import ./helpers { starting_homes }
import ./player {
  begin_storm_early, caption_shown, diary_shown, drop_shell, homes_shown, place_of, shell_drawn,
  write_note, write_right_notes,
}
import ./setup { first_storm, noted_alike, open_game }

with test_tabs

test "the storm is offered as the harder ending, on the same terms as calling Pip" {
  tab = open_tab("/")
  expect tab.has_text(css(".quest"), "The storm is the harder ending.")
  write_note(tab, "Mabel", "4 heavy oval")
  expect tab.is_disabled("Wait for the storm")
  write_right_notes(tab)
  tab.click("Drop it")
  expect tab.is_disabled("Wait for the storm")
  tab.click("Skip")
  tab.click("Wait for the storm")
  expect tab.is_visible("You still have 5 shells to study the crabs with.")
  tab.press("escape")
  expect tab.is_visible("Pip is hiding") and tab.count(css(".storm")) == 0
}

test "with no shells left it comes without a question, and marks even the idle drops" {
  tab = open_tab("/")
  for _ in 0..6 { drop_shell(tab, "9 light slit") }
  write_right_notes(tab)
  tab.click("Wait for the storm")
  expect tab.count(css(".storm")) == 1 and tab.is_visible("0 shells left")
  tab.click("Skip")
  expect tab.texts(css(".diary h3 small")) == List.filled(6, "· 0 moves, undone by the storm")
}

test "the storm sweeps the pool, keeps the notes and clues, and then Pip picks her shell" {
  tab = open_tab("/")
  drop_shell(tab, "5 medium oval")
  write_right_notes(tab)
  (studied, clues) = (homes_shown(tab), tab.texts(css("summary")))
  begin_storm_early(tab)
  expect tab.is_visible(css(".storm")) and homes_shown(tab) == studied
  wait(2s)
  expect caption_shown(tab) == "The storm puts every crab back in the shell that it was dealt."
  expect tab.is_visible(css(".storm")) and homes_shown(tab) == starting_homes
  expect tab.is_visible("Pip is hiding") and tab.is_disabled("Call Pip")
  wait(3s)
  expect tab.count(css(".storm")) == 0 and homes_shown(tab) == starting_homes
  expect diary_shown(tab) == ["Drop 1 · 4 moves, undone by the storm"]
  expect tab.texts(css("summary")) == clues and clues == List.filled(4, "4 clues")
  expect tab.count(css(".guess input:checked")) == 12 and tab.is_checked("Juno: size 6")
  expect tab.texts(css(".quest")) == [
    "Pip wants Mabel’s shell She won’t touch any other. It takes two drops in a row to bring it to "
      + "her, and Mabel lives in it now. Each try starts with the crabs in the shells that they "
      + "were dealt. For a star, do it in 7 moves, counting both chains and Pip’s move. "
      + "2 heavy slit",
  ]
  expect tab.count(css(".quest .shell-art")) == 2
  expect shell_drawn(tab, ".quest figure") == "2 heavy slit"
  expect place_of(tab, ".prop:has(.glow)") == place_of(tab, ".crab-mabel")
}

test "a reload or another tab during the storm finds the task set" {
  tab = open_tab("/")
  write_right_notes(tab)
  begin_storm_early(tab)
  expect open_tab("/").is_visible("Pip wants Mabel’s shell") and tab.is_visible("Pip is hiding")
  tab.reload()
  expect tab.is_visible("Pip wants Mabel’s shell") and tab.is_visible("3 tries left")
}

test "the shared text says that it was a storm" {
  tab = open_game(first_storm)
  drop_shell(tab, "3 medium slit")
  drop_shell(tab, "4 heavy oval")
  expect tab.texts(css(".earned"))
    == ["4 of 4 notes right", "Rehoused on try 1 of 3", "7 moves, the most that any pair makes"]
  tab.click("Share")
  expect tab.copied() is some(text)
    and text.starts_with("One Empty Shell, Shallows #1 in a storm: 3 of 3 stars. ")
    and text.ends_with("?pool=shallows-1")
}

test "where one drop could bring any shell, a storm's try is one drop" {
  tab = open_game(noted_alike(:shallows, 2, "5 medium oval"))
  begin_storm_early(tab)
  tab.click("Skip")
  expect tab.is_visible("Pip wants Otto’s shell") and tab.has_text(css(".quest"), "With one drop")
  expect tab.texts(css("figcaption")) == ["6 heavy round"]
  expect tab.is_visible("For a star, do it in a chain of 6 moves, counting Pip’s.")
  drop_shell(tab, "6 medium oval")
  expect tab.texts(css(".taker"))
    == ["Otto", "Juno", "Bruno", "Juno", "Pip", "Bruno"].map(name => "{name} took it")
  expect tab.has_text(css(".outcome h2"), "Pip is home!")
  tab.click("Share")
  expect tab.copied() is some(text) and text.contains("Shallows #2 in a storm: ")
}

test "Pip breaks a tie by the fewest pairs, and then by rank" {
  nine = open_game(noted_alike(:shallows, 9, "5 medium oval"))
  tied = open_game(noted_alike(:shallows, 2076, "5 medium oval"), browser: "other")
  for tab in [nine, tied] {
    begin_storm_early(tab)
    tab.click("Skip")
  }

  expect nine.is_visible("Pip wants Juno’s shell") and nine.has_text(css(".bonus"), " 7 moves")
  expect nine.texts(css("figcaption")) == ["4 heavy round"]
  expect tied.is_visible("Pip wants Otto’s shell") and tied.has_text(css(".bonus"), " 8 moves")
}
