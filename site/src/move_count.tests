// The count of moves beside the caption.
import test_tabs { BrowserTab, css, open_tab }
import ./player {
  call_pip_early, drop_next, drop_shell, make, reach_the_task, step_through, wave_caption,
  write_right_notes,
}
import ./setup { first_storm, open_game }

with test_tabs

fn counts_stepped(tab: BrowserTab) -> List<Text> { step_through(tab).map(each => each.1) }

fn thrice(counts: [Str]) -> List<Text> { counts.flat_map(count => List.filled(3, "{count}")) }

test "a new drop's count has no total until the tide comes, and its replay's always has" {
  tab = open_tab("/")
  tab.click("Drop it")
  expect counts_stepped(tab)
    == thrice(["", "Move 1", "Move 2", "Move 3"]) + ["Move 4", "Move 4", "Move 4 of 4"]

  // This drop's moves aren't counted in the other's replay.
  drop_shell(tab, "4 heavy oval")
  tab.click("Replay Drop 1")
  expect counts_stepped(tab)
    == thrice(["", "Move 1 of 4", "Move 2 of 4", "Move 3 of 4", "Move 4 of 4"])
}

test "nor has a try's count a total, even once Pip has moved in" {
  tab = open_tab("/")
  write_right_notes(tab)
  call_pip_early(tab)
  make(tab, "6 heavy round")
  drop_next(tab)
  shown = step_through(tab)
  expect shown.has(("Juno moves in, and leaves behind 5 medium slit.", "Move 2"))
  expect shown.has(("Pip moves in, and leaves behind 1 light round.", "Move 6"))
  expect shown.filter(each => each.1.contains(" of "))
    == [("Nobody wants it, so the tide takes it.", "Move 6 of 6")]
  expect tab.texts(css(".outcome h2")) == ["Pip is home! 3 of 3 stars"]
}

test "the count goes when the wave comes" {
  tab = open_tab("/")
  reach_the_task(tab)
  make(tab, "3 medium slit")
  drop_next(tab)
  new = step_through(tab)
  tab.click("Replay Try 1")
  for shown in [new, step_through(tab)] {
    expect shown[shown.size - 2..].list()
      == [("Nobody wants it, so the tide takes it.", "Move 1 of 1"), (wave_caption, "")]
  }
}

test "each drop of a pair counts its own moves, and the answer counts on through both" {
  tab = open_game(first_storm)
  drop_shell(tab, "4 heavy oval")
  drop_shell(tab, "5 medium oval")
  tab.click("Replay Try 1, first drop")
  expect counts_stepped(tab).last() == "Move 4 of 4"
  tab.click("Replay Try 1, second drop")
  second = step_through(tab)
  expect second.map(each => each.1) == ["", "", "", ""] and second[3].0 == wave_caption

  for _ in 0..4 { drop_shell(tab, "9 light slit") }
  tab.click("Watch the answer")
  answer = step_through(tab)
  expect answer.has(("A new shell lands: 2 heavy oval.", "Move 5 of 7"))
  moves = answer.filter(each => each.0.contains(" moves in, "))
  expect moves.map(each => each.1) == List.filled_by(7, index => "Move {index + 1} of 7")
  expect moves[5].0.starts_with("Mabel ") and moves[6].0.starts_with("Pip ")
}
