// Shallows #6650 and #9475 happen to start in the same shells, though their crabs want different
// things. So here the page itself can be compared, by whatever route a taste might reach it.
import test_tabs { BrowserTab, css, wait }
import ./deal { Deal }
import ./helpers { notes_of, true_ideal }
import ./note { Note }
import ./player { caption_shown, count_shown, diary_shown, make }
import ./session { Session }
import ./setup { open_game }

with test_tabs

// With less motion, the two pages can't be caught at different points of an animation.
fn twin_tabs(notes: [Note]) -> (BrowserTab, BrowserTab) {
  tab = open_game(Session { ..Session(:shallows, 6650), notes })
  twin = open_game(Session { ..Session(:shallows, 9475), notes }, browser: "twin")
  for page in [tab, twin] { page.set_reduced_motion(true) }
  (tab, twin)
}

// This compares the words, the controls, and the place and size of all that's drawn.
fn expect_same_page(tab: BrowserTab, twin: BrowserTab) {
  expect tab.screen().replace("#6650", "#9475") == twin.screen()
  drawn = css(":is(main, dialog) :not(details, defs, defs *)")
  expect tab.bounding_boxes(drawn) == twin.bounding_boxes(drawn)
}

test "two pools that have looked the same show the same page, though one's notes are right" {
  set_time_limit(120s)
  (pool, twin_pool) = (Deal(:shallows, 6650).pool, Deal(:shallows, 9475).pool)
  ideals = List.filled_by(4, rank => true_ideal(pool, rank).label())
  expect every rank in 0..4 { true_ideal(twin_pool, rank).label() != ideals[rank] }
  notes = notes_of(ideals.map(ideal => ideal[..]))
  (tab, twin) = twin_tabs(notes)
  expect_same_page(tab, twin)

  // The crabs of both pools do the same about this shell.
  for page in [tab, twin] {
    make(page, "8 medium round")
    page.click("Drop it")
  }

  while tab.is_visible("Skip") {
    expect_same_page(tab, twin)
    wait(850ms)
  }

  for target in [
    css(".card-mabel summary"),
    css(".card-bruno summary"),
    "Replay Drop 1",
    "How to play",
  ] {
    for page in [tab, twin] { page.click(target) }
    expect_same_page(tab, twin)
  }
}

test "the count doesn't tell apart two chains that have looked the same, though one is longer" {
  set_time_limit(120s)
  notes = List.filled(4, Note {})
  (tab, twin) = twin_tabs(notes)
  for page in [tab, twin] {
    make(page, "3 medium oval")
    page.click("Drop it")
  }

  for _ in 0..3 {
    for page in [tab, twin] { page.click("Next") }
    expect_same_page(tab, twin)
  }

  expect caption_shown(tab).starts_with("Mabel moves in") and count_shown(tab) == "Move 1"
  for page in [tab, twin] { page.click("Skip") }
  expect diary_shown(tab) == ["Drop 1 · 4 moves"]
  expect diary_shown(twin) == ["Drop 1 · 3 moves"]
}
