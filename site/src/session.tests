// These saves are written out as a browser holds them, so that a later version still has to open
// each as the same game. They run the page's JavaScript, where deal.tests runs native code.
import test_tabs { BrowserTab, css, open_blank_tab, open_tab, wait }
import ./chain_kinds { ChainKind, open_chain }
import ./helpers { shape }
import ./player {
  drop_shell, homes_shown, pool_name, reach_the_task, start_pool, write_right_notes,
}
import ./setup { first_pool, open_game, open_text, saved_text, store_game, store_text }

with test_tabs

const cove_save = `{"level":"cove","number":77,"shows_hints":false,"moves":[`
  + `{"drop":{"size":1,"weight":"light","opening":"slit"}},`
  + `{"drop":{"size":9,"weight":"heavy","opening":"round"}},`
  + `{"drop":{"size":2,"weight":"heavy","opening":"oval"}},`
  + `{"drop":{"size":8,"weight":"light","opening":"oval"}},`
  + `{"drop":{"size":4,"weight":"medium","opening":"round"}},`
  + `{"drop":{"size":6,"weight":"heavy","opening":"slit"}},`
  + `"call_shy_crab"],`
  + `"notes":[{"size":7,"weight":"medium","opening":"oval"},{"size":3},{},{},{},{}]}`

test "a game that was saved at the task opens at the same task" {
  tab = open_text(cove_save)
  expect homes_shown(tab) == [
    "7 heavy slit", "8 light round", "6 light slit", "4 medium round", "9 heavy round",
    "9 light slit", "1 light round",
  ]
  expect tab.count(css(".diary article")) == 6 and tab.is_visible("3 tries left")
  expect tab.is_visible("Pip wants Sage’s shell")
  expect tab.is_visible("For a star, do it in a chain of 3 moves, counting Pip’s.")
  expect tab.is_checked("Mabel: oval") and tab.is_checked("Otto: size 3")
  expect tab.count(css(".notebook input:checked")) == 4
}

const reef_save = `{"level":"reef","number":9999,"shows_hints":true,"moves":[`
  + `{"drop":{"size":1,"weight":"light","opening":"slit"}},`
  + `{"drop":{"size":9,"weight":"heavy","opening":"round"}},`
  + `{"drop":{"size":2,"weight":"heavy","opening":"oval"}},`
  + `{"drop":{"size":8,"weight":"light","opening":"oval"}},`
  + `{"drop":{"size":4,"weight":"medium","opening":"round"}},`
  + `"call_shy_crab",`
  + `{"drop":{"size":9,"weight":"light","opening":"slit"}},`
  + `{"drop":{"size":1,"weight":"light","opening":"oval"}}],`
  + `"notes":[{"size":2,"weight":"light","opening":"oval"},{},{},{},{},{},{}]}`

test "a game that was saved as won opens with the same result" {
  tab = open_text(reef_save)
  expect tab.texts(css(".outcome li"))
    == ["1 of 7 notes right", "Rehoused on try 2 of 3", "3 moves, the longest chain there was"]
  expect tab.texts(css(".truth b")) == [
    "2 light oval", "4 medium oval", "1 light oval", "9 medium round", "4 heavy round",
    "3 light slit", "6 light oval",
  ]
}

const storm_save = `{"level":"shallows","number":1,"shows_hints":true,"moves":[`
  + `{"drop":{"size":5,"weight":"medium","opening":"oval"}},`
  + `"wait_for_storm",`
  + `{"drop":{"size":4,"weight":"heavy","opening":"oval"}}],`
  + `"notes":[{},{},{},{}]}`

test "a game that was saved between a storm's drops opens there" {
  tab = open_text(storm_save)
  expect tab.is_visible("Try 1 of 3: the second drop is next.")
  expect homes_shown(tab)[3] == "2 heavy slit" and tab.is_visible("Pip wants Bruno’s shell")
}

// Gives `tab` the other's save without telling it, as if it had been frozen at the time.
fn miss_save(tab: BrowserTab, other: BrowserTab) {
  store_text(tab, saved_text(other), is_heard: false)
}

test "a tab that missed the end of the game can't change a note" {
  (tab, other) = (open_tab("/"), open_tab("/", browser: "other"))
  reach_the_task(tab)
  reach_the_task(other)
  drop_shell(other, "4 medium round")
  miss_save(tab, other)
  tab.click("Otto: light")
  expect tab.texts(css(".outcome h2")) == ["Pip is home! 3 of 3 stars"]
  expect tab.is_checked("Otto: medium") and not tab.is_checked("Otto: light")
}

test "a tab that missed a drop catches up, and spends nothing on a pool that it didn't show" {
  (tab, other) = (open_tab("/"), open_tab("/", browser: "other"))
  drop_shell(other, "5 medium oval")
  miss_save(tab, other)
  tab.click("Drop it")
  expect homes_shown(tab) == homes_shown(other) and tab.is_visible("5 shells left")
  tab.click("Drop it")
  expect tab.is_visible("4 shells left")
}

test "a tab that missed the start of another pool doesn't end that one's study" {
  (tab, other) = (open_tab("/"), open_tab("/?pool=cove-7", browser: "other"))
  write_right_notes(tab)
  tab.click("Call Pip")
  miss_save(tab, other)
  tab.click("End the study")
  expect tab.is_visible("Cove #7") and tab.is_visible("Pip is hiding")
}

test "a tab that missed part of a note doesn't erase it" {
  (tab, other) = (open_tab("/"), open_tab("/", browser: "other"))
  other.click("Otto: size 4")
  other.click("Otto: medium")
  miss_save(tab, other)
  tab.click("Otto: round")
  expect tab.is_checked("Otto: size 4") and tab.is_checked("Otto: medium")
}

test "a tab that missed the start of a game warns before a new pool ends it" {
  (tab, other) = (open_tab("/"), open_tab("/", browser: "other"))
  reach_the_task(other)
  miss_save(tab, other)
  start_pool(tab, 2)
  expect pool_name(tab) == "Shallows #1"
  expect tab.is_visible("This ends your game in Shallows #1.")
  tab.click("Wade in")
  expect pool_name(tab) == "Shallows #2"
}

// A game in which every control can be used.
const ready_to_call = first_pool([])

// That game, with each of its parts changed in turn.
fn later_saves() -> List<Session> {
  base = ready_to_call
  [
    Session(:cove, 1),
    Session { ..base, number: 2 },
    Session { ..base, moves: [:drop(shape("5 medium oval"))] },
    Session { ..base, moves: [:call_shy_crab] },
    Session { ..base, moves: [:wait_for_storm] },
    Session { ..base, notes: base.notes.reversed() },
    Session { ..base, shows_hints: false },
  ]
}

// The clicks that lead to each kind of save.
const ways_to_save: List<List<Text>> = [
  ["Otto: light"],
  ["Cross out what’s ruled out"],
  ["Drop it"],
  ["Call Pip", "End the study"],
  ["Wait for the storm", "End the study"],
  ["New pool", "Wade in"],
]

test "whatever save a tab missed, its next click keeps that save, and shows it" {
  set_time_limit(120s)
  (missed, clicks) = (json.encode(each(later_saves())), each(ways_to_save))
  tab = open_game(ready_to_call)
  store_text(tab, missed, is_heard: false)
  for target in clicks { tab.click(target) }
  expect saved_text(tab) == missed
  tab.press("escape")
  expect tab.screen() == open_tab("/").screen()
}

test "a save that failed isn't taken for a missed one" {
  tab = open_blank_tab()
  tab.set_storage_full(true)
  tab.visit("/?pool=cove-7")
  tab.click("Otto: size 4")
  tab.click("Cross out what’s ruled out")
  expect tab.is_checked("Otto: size 4") and tab.is_checked("Cross out what’s ruled out")
  start_pool(tab, 8)
  tab.set_storage_full(false)
  drop_shell(tab, "5 medium oval")
  tab.reload()
  expect tab.is_visible("Cove #8") and tab.is_visible("5 shells left")
}

test "a yes to ending one study doesn't end another that has taken its place" {
  (tab, other) = (open_tab("/"), open_tab("/"))
  write_right_notes(tab)
  tab.click("Call Pip")
  start_pool(other, 2)
  write_right_notes(other)
  tab.click("End the study")
  expect other.is_visible("Pip is hiding") and other.is_visible("6 shells left")
}

test "whatever is saved while the question is open, a yes ends just the study that it was about" {
  set_time_limit(120s)
  (asked_about, later) = (ready_to_call, each(later_saves()))
  tab = open_game(asked_about)
  (button, ending) =
    each(("Call Pip", Move.call_shy_crab), ("Wait for the storm", Move.wait_for_storm))
  tab.click(button)
  store_game(tab, later)
  tab.click("End the study")
  is_same_study = (later.level, later.number, later.moves)
    == (asked_about.level, asked_about.number, asked_about.moves)
  expected = if is_same_study { Session { ..later, moves: [ending] } } else { later }
  expect saved_text(tab) == json.encode(expected)
}

// A tab that missed the save finds it at its next click.
fn save_elsewhere(tab: BrowserTab, session: Session, is_heard: Bool = true) {
  store_game(tab, session, is_heard: is_heard)
  if not is_heard { tab.click("Cross out what’s ruled out") }
}

fn saved_in(tab: BrowserTab) -> Session {
  text = saved_text(tab) else panic("nothing is saved")
  json.try_decode<Session>(text) else panic("the save can't be read")
}

test "after another tab's note or switch, any chain plays on as if that had been there all along" {
  set_time_limit(120s)
  kind = each(ChainKind.all)
  before = first_pool(kind.moves_before())
  noted = each(
    Session { ..before, notes: before.notes.reversed() },
    Session { ..before, shows_hints: false },
  )
  (tab, undisturbed) = (open_chain(kind, before), open_chain(kind, noted, browser: "other"))
  wait(500ms)
  save_elsewhere(tab, saved_in(undisturbed), is_heard: each(true, false))
  expect undisturbed.is_visible("Skip")
  while undisturbed.is_visible("Skip") {
    expect tab.screen() == undisturbed.screen()
    wait(3s)
  }

  expect tab.screen() == undisturbed.screen()
}

test "any change to the game itself ends any chain, for good" {
  set_time_limit(120s)
  kind = each(ChainKind.all)
  tab = open_chain(kind, first_pool(kind.moves_before()))
  playing = saved_in(tab)
  changed = each(
    Session { ..playing, moves: playing.moves + [:drop(shape("2 light oval"))] },
    Session { ..playing, moves: playing.moves + [:call_shy_crab] },
    Session { ..playing, moves: playing.moves.map(_ => Move.drop(shape("2 light oval"))) },
    Session { ..playing, number: 2 },
    Session { ..Session(:cove, 1), moves: playing.moves },
    Session(:shallows, 1),
  )
  save_elsewhere(tab, changed, is_heard: each(true, false))
  expect not tab.is_visible("Skip")
  wait(3s)
  expect tab.screen() == open_tab("/").screen()
}
