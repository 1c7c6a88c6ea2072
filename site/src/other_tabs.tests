// Tabs share one game. A tab that doesn't hear of the others is in missed_save.tests.
import json
import test_tabs { BrowserTab, css, open_tab, wait }
import ./chain_kinds { ChainKind, open_chain }
import ./game { Move }
import ./helpers { shape, starting_homes }
import ./player {
  buttons_shown, caption_shown, drop_next, drop_shell, homes_shown, let_fall, make, plan,
  plan_shown, replay_first_drop, start_pool, write_right_notes,
}
import ./session { Session }
import ./setup { first_pool, first_storm, later_saves, open_game, saved_text, store_game }

with test_tabs

test "two tabs share one game, even if one is in the middle of a chain" {
  (first, second) = (open_tab("/"), open_tab("/"))
  first.click("Drop it")
  drop_shell(second, "4 heavy oval")
  wait(1s)
  expect not first.is_visible("Skip") and first.is_visible("4 shells left")
  expect homes_shown(first) == homes_shown(second) and homes_shown(first)[0] == "4 heavy oval"
}

test "a note and the switch in another tab show at once, and the chain plays on" {
  (watching, other) = (open_tab("/"), open_tab("/"))
  watching.click("Drop it")
  wait(3s)
  other.click("Otto: size 4")
  other.click("Cross out what’s ruled out")
  expect watching.is_checked("Otto: size 4") and watching.count(css(".ruled-out")) == 0
  expect not watching.is_checked("Cross out what’s ruled out")
  expect caption_shown(watching) == "Mabel, Otto, Juno and Bruno inspect the new shell."
  expect watching.is_visible("Skip") and watching.count(css(".diary article")) == 0
  wait(20s)
  expect caption_shown(watching).starts_with("That made 4 moves.")
}

test "a new pool in another tab ends the chain" {
  (watching, other) = (open_tab("/"), open_tab("/"))
  watching.click("Drop it")
  wait(3s)
  start_pool(other, 2)
  expect not watching.is_visible("Skip")
  expect watching.is_visible("Shallows #2") and watching.is_visible("6 shells left")
}

test "another tab can swap a large pool for a small one while a chain is playing" {
  first = open_tab("/?pool=reef-3")
  first.click("Drop it")
  second = open_tab("/")
  start_pool(second, 1, level: "Shallows")
  wait(1s)
  expect homes_shown(first) == starting_homes and first.count(css(".crab-card")) == 4
  expect first.is_visible("6 shells left")
}

test "a pause belongs to its tab, lasts through another's note, and ends with another's drop" {
  (first, second) = (replay_first_drop(), open_tab("/"))
  first.click("Next")
  second.click("Otto: size 4")
  wait(10s)
  expect first.is_checked("Otto: size 4") and first.is_visible("Play")
  expect caption_shown(first) == "Mabel, Otto, Juno and Bruno inspect the new shell."
  expect buttons_shown(second) == []
  make(second, "4 heavy oval")
  drop_next(second)
  expect buttons_shown(first) == [] and first.is_visible("4 shells left")
  wait(1s)
  expect second.is_visible("Pause") and caption_shown(second).ends_with("the new shell.")
}

test "another tab's first drop takes the place of the one that's planned here" {
  tab = open_game(first_storm)
  plan(tab, "9 light slit", "3 medium slit")
  drop_shell(open_tab("/"), "4 heavy oval")
  expect tab.texts(css(".planned small")) == ["First shell, dropped", "Second shell"]
  expect plan_shown(tab) == ["4 heavy oval", "3 medium slit"]
  expect let_fall(tab, "Drop the second") == "Bruno → Pip"
}

test "a yes to ending one study doesn't end another that has taken its place" {
  (tab, other) = (open_tab("/"), open_tab("/"))
  write_right_notes(tab)
  tab.click("Call Pip")
  start_pool(other, 2)
  write_right_notes(other)
  tab.click("End the study")
  expect other.is_visible("Pip is hiding") and other.is_visible("6 shells left")
}

test "whatever is saved while the question is open, a yes ends just the study that it was about" {
  set_time_limit(120s)
  (asked_about, later) = (first_pool([]), each(later_saves()))
  tab = open_game(asked_about)
  (button, ending) =
    each(("Call Pip", Move.call_shy_crab), ("Wait for the storm", Move.wait_for_storm))
  tab.click(button)
  store_game(tab, later)
  tab.click("End the study")
  is_same_study = (later.level, later.number, later.moves)
    == (asked_about.level, asked_about.number, asked_about.moves)
  expected = if is_same_study { Session { ..later, moves: [ending] } } else { later }
  expect saved_text(tab) == json.encode(expected)
}

// A tab that missed the save finds it at its next click.
fn save_elsewhere(tab: BrowserTab, session: Session, is_heard: Bool = true) {
  store_game(tab, session, is_heard: is_heard)
  if not is_heard { tab.click("Cross out what’s ruled out") }
}

fn saved_in(tab: BrowserTab) -> Session {
  text = saved_text(tab) else panic("nothing is saved")
  json.try_decode<Session>(text) else panic("the save can't be read")
}

test "after another tab's note or switch, any chain plays on as if that had been there all along" {
  set_time_limit(120s)
  kind = each(ChainKind.all)
  before = first_pool(kind.moves_before())
  noted = each(
    Session { ..before, notes: before.notes.reversed() },
    Session { ..before, shows_hints: false },
  )
  (tab, undisturbed) = (open_chain(kind, before), open_chain(kind, noted, browser: "other"))
  wait(500ms)
  save_elsewhere(tab, saved_in(undisturbed), is_heard: each(true, false))
  expect undisturbed.is_visible("Skip")
  while undisturbed.is_visible("Skip") {
    expect tab.screen() == undisturbed.screen()
    wait(3s)
  }

  expect tab.screen() == undisturbed.screen()
}

test "any change to the game itself ends any chain, for good" {
  set_time_limit(120s)
  kind = each(ChainKind.all)
  tab = open_chain(kind, first_pool(kind.moves_before()))
  playing = saved_in(tab)
  changed = each(
    Session { ..playing, moves: playing.moves + [:drop(shape("2 light oval"))] },
    Session { ..playing, moves: playing.moves + [:call_shy_crab] },
    Session { ..playing, moves: playing.moves.map(_ => Move.drop(shape("2 light oval"))) },
    Session { ..playing, number: 2 },
    Session { ..Session(:cove, 1), moves: playing.moves },
    Session(:shallows, 1),
  )
  save_elsewhere(tab, changed, is_heard: each(true, false))
  expect not tab.is_visible("Skip")
  wait(3s)
  expect tab.screen() == open_tab("/").screen()
}
