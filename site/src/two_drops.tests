// Tries of two drops, as the page plays them.
import test_tabs { css, open_tab, wait }
import ./helpers { starting_homes }
import ./player {
  caption_shown, captions_played, diary_shown, drop_next, drop_shell, homes_shown, make, place_of,
  wave_caption,
}
import ./setup { first_storm, open_game }

with test_tabs

const study = "Drop 1 · 4 moves, undone by the storm"

test "between the drops, Pip's shell glows on its new keeper, after a reload and in another tab" {
  tab = open_game(first_storm)
  expect caption_shown(tab) == "Pip wants the glowing shell. Try 1 of 3: the first drop is next."
  drop_shell(tab, "4 heavy oval")
  before = tab.texts(css(".desk, .diary, .caption p"))
  tab.reload()
  for page in [tab, open_tab("/")] {
    expect page.texts(css(".desk, .diary, .caption p")) == before
    expect caption_shown(page) == "Try 1 of 3: the second drop is next."
    expect homes_shown(page)[3] == "2 heavy slit" and page.is_visible("3 tries left")
    expect page.is_visible("Pip wants Bruno’s shell")
    expect page.has_text(css(".quest"), "Bruno lives in it now")
    expect place_of(page, ".prop:has(.glow)") == place_of(page, ".crab-bruno")
    expect diary_shown(page) == ["Try 1, first drop · 4 moves", study]
  }
}

test "a wave undoes both drops, which the diary marks only once it has passed" {
  tab = open_game(first_storm)
  make(tab, "4 heavy oval")
  drop_next(tab)
  expect not captions_played(tab).has(wave_caption)
  make(tab, "5 medium oval")
  drop_next(tab)
  wait(5s)
  expect caption_shown(tab) == wave_caption and homes_shown(tab) == starting_homes
  expect diary_shown(tab) == ["Try 1, first drop · 4 moves", study]
  wait(2s)
  expect diary_shown(tab) == [
    "Try 1, second drop · 0 moves, undone by a wave",
    "Try 1, first drop · 4 moves, undone by a wave",
    study,
  ]
  expect homes_shown(tab) == starting_homes and tab.is_visible("2 tries left")
  expect caption_shown(tab) == "That didn’t work. Try 2 of 3: the first drop is next."
  expect tab.is_visible("Pip wants Mabel’s shell")

  // That's eleven vacancies, less those that each crab had just left.
  expect tab.texts(css("summary")) == ["9 clues", "9 clues", "9 clues", "9 clues"]

  drop_shell(tab, "4 heavy oval")
  drop_shell(tab, "3 medium slit")
  expect tab.texts(css(".outcome h2")) == ["Pip is home! 1 of 3 stars"]
  expect tab.texts(css(".outcome li")) == [
    "4 of 4 notes right",
    "Rehoused on try 2 of 3",
    "6 moves, but dropping 3 medium slit and then 2 heavy oval makes 7",
  ]
}

test "each drop has its own replay, in the pool that it landed in" {
  tab = open_game(first_storm)
  drop_shell(tab, "4 heavy oval")
  between = homes_shown(tab)
  drop_shell(tab, "5 medium oval")
  tab.click("Replay Try 1, first drop")
  expect homes_shown(tab) == starting_homes
  first = captions_played(tab)
  expect first[0] == "A new shell lands: 4 heavy oval." and not first.has(wave_caption)
  tab.click("Replay Try 1, second drop")
  expect homes_shown(tab) == between
  second = captions_played(tab)
  expect second[0] == "A new shell lands: 5 medium oval." and second.last() == wave_caption
}

test "the notes are locked while either drop plays, and open between them" {
  tab = open_game(first_storm)
  for weight in ["light", "heavy"] {
    drop_next(tab)
    expect tab.is_disabled("Otto: {weight}")
    tab.click("Skip")
    tab.click("Otto: {weight}")
    expect tab.is_checked("Otto: {weight}")
  }
}

test "nothing outside the pool tells how either drop will end until it has been watched" {
  (is_second, label) =
    each((false, "4 heavy oval"), (true, "5 medium oval"), (true, "3 medium slit"))
  tab = open_game(first_storm)
  if is_second { drop_shell(tab, "4 heavy oval") }
  make(tab, label)
  outside =
    css(".desk, .diary, .planner [role=tablist], .workbench, .outcome, .ruled-out, .against")
  before = tab.texts(outside)
  drop_next(tab)
  spent = if is_second { before.map(text => text.replace("3 tries", "2 tries")) } else { before }
  while tab.is_visible("Skip") {
    expect tab.texts(outside) == spent
    wait(800ms)
  }

  expect tab.texts(outside) != spent
}

test "six idle drops lose the game, and the answer plays both of its chains" {
  tab = open_game(first_storm)
  for _ in 0..6 {
    expect tab.count(css(".outcome")) == 0
    drop_shell(tab, "9 light slit")
    expect homes_shown(tab) == starting_homes
  }

  expect tab.texts(css(".outcome h2")) == ["Pip is still waiting 1 of 3 stars"]
  expect tab.is_visible(
    "Dropping 3 medium slit and then 2 heavy oval would have done it, in 7 moves"
  )
  tab.click("Watch the answer")
  var last_homes = starting_homes, captions = Set<Text>()
  while tab.is_visible("Skip") {
    last_homes = homes_shown(tab)
    captions.add(caption_shown(tab))
    wait(850ms)
  }

  expect captions.keys().filter(text => text.starts_with("A new shell"))
    == ["A new shell lands: 3 medium slit.", "A new shell lands: 2 heavy oval."]
  expect captions.keys().count(text => text.contains(" moves in, ")) == 7
  expect last_homes[4] == "2 heavy slit" and homes_shown(tab) == starting_homes
}
