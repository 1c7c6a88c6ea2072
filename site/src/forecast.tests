// What the page foretells from the notes, for one drop and for a pair.
import test_tabs { css, open_tab }
import ./player {
  caption_shown, forecast_shown, let_fall, make, plan, plan_shown, write_note, write_right_notes,
}
import ./setup { first_storm, open_game }

with test_tabs

test "the forecast follows the notes and the controls, and not the truth" {
  tab = open_tab("/")
  expect tab.count(css(".forecast")) == 0
  write_right_notes(tab)
  expect tab.texts(css(".forecast b")) == ["Mabel → Bruno → Otto → Juno"]
  make(tab, "9 light slit")
  expect tab.texts(css(".forecast b")) == ["nobody moves"]
  write_note(tab, "Otto", "8 light slit")
  expect tab.texts(css(".forecast b")) == ["Otto → Juno → Bruno"]
}

test "a forecast tells Pip from the fifth crab of a larger pool" {
  tab = open_tab("/?pool=cove-77")
  for name in ["Mabel", "Otto", "Juno", "Bruno", "Coco"] { write_note(tab, name, "1 light slit") }
  write_note(tab, "Sage", "5 medium oval")
  expect tab.texts(css(".forecast b")) == ["Sage"]
}

test "right notes foretell both chains, and that Pip gets her shell" {
  tab = open_game(first_storm)
  plan(tab, "3 medium slit", "4 heavy oval")
  expect forecast_shown(tab) == [
    "First: Otto → Juno → Bruno → Otto → Bruno",
    "Second: Mabel → Pip",
    "If your notes are right, Pip ends up in her shell.",
  ]
  expect let_fall(tab, "Drop the first") == "Otto → Juno → Bruno → Otto → Bruno"
  expect caption_shown(tab) == "Try 1 of 3: the second drop is next."
  expect let_fall(tab, "Drop the second") == "Mabel → Pip"
  expect tab.texts(css(".outcome h2")) == ["Pip is home! 3 of 3 stars"]
}

test "a wrong note misleads the forecast, which starts from the real pool after the first drop" {
  tab = open_game(first_storm)
  write_note(tab, "Bruno", "3 light round")
  plan(tab, "3 medium slit", "4 heavy oval")
  expect forecast_shown(tab) == [
    "First: Otto → Juno",
    "Second: Mabel → Pip",
    "If your notes are right, Pip ends up in her shell.",
  ]
  expect let_fall(tab, "Drop the first") == "Otto → Juno → Bruno → Otto → Bruno"
  expect tab.texts(css(".preview text")) == ["4 heavy oval"] and tab.value("Size") == "4"
  expect forecast_shown(tab)
    == ["Second: Mabel → Pip → Bruno", "If your notes are right, Pip ends up in her shell."]
  expect let_fall(tab, "Drop the second") == "Mabel → Pip"
  expect tab.texts(css(".outcome h2")) == ["Pip is home! 2 of 3 stars"]
}

test "the forecast names another crab that would keep Pip's shell, and the second can be changed" {
  tab = open_game(first_storm)
  plan(tab, "4 heavy oval", "5 medium oval")
  expect forecast_shown(tab) == [
    "First: Mabel → Bruno → Otto → Juno",
    "Second: nobody moves",
    "If your notes are right, Bruno ends up in Pip’s shell.",
  ]
  _ = let_fall(tab, "Drop the first")
  expect forecast_shown(tab)
    == ["Second: nobody moves", "If your notes are right, Bruno ends up in Pip’s shell."]
  make(tab, "3 medium slit")
  expect forecast_shown(tab)
    == ["Second: Bruno → Pip", "If your notes are right, Pip ends up in her shell."]
  expect plan_shown(tab) == ["4 heavy oval", "3 medium slit"]
  expect let_fall(tab, "Drop the second") == "Bruno → Pip"
}
