// How the page tests put a game into a tab, and read what it has saved.
import json
import test_tabs { BrowserTab, open_blank_tab }
import ./deal { Level, PoolNumber }
import ./game { Move }
import ./helpers { first_ideals, notes_of, shape }
import ./session { Session }

// The tests spell this themselves, so that they'd notice if the program changed its key.
pub const save_key = "one-empty-shell"

pub fn saved_text(tab: BrowserTab) -> Text? { tab.stored(:local, save_key) }

// The tab takes this for another tab's save. If it isn't heard, it's as if the tab had been frozen.
pub fn store_text(tab: BrowserTab, text: Str?, is_heard: Bool = true) {
  tab.store(:local, save_key, text, is_heard: is_heard)
}

pub fn store_game(tab: BrowserTab, session: Session, is_heard: Bool = true) {
  store_text(tab, json.encode(session), is_heard: is_heard)
}

// Opens the page in a browser that has this saved already.
pub fn open_text(text: Str, browser: Str = "tab") -> BrowserTab {
  tab = open_blank_tab(browser: browser)
  store_text(tab, text)
  tab.visit("/")
  tab
}

pub fn open_game(session: Session, browser: Str = "tab") -> BrowserTab {
  open_text(json.encode(session), browser: browser)
}

// Shallows #1 with the right notes, after these moves.
pub fn first_pool(moves: [Move]) -> Session {
  Session { ..Session(:shallows, 1), moves, notes: notes_of(first_ideals) }
}

// After one shell and the storm, Pip asks for Mabel's 2 heavy slit, in two drops.
pub const first_storm = first_pool([:drop(shape("5 medium oval")), :wait_for_storm])

// Any pool, with the same note for every crab.
pub fn noted_alike(level: Level, number: PoolNumber, label: Str, moves: [Move] = []) -> Session {
  Session { ..Session(level, number), moves, notes: notes_of(List.filled(level.crab_count, label)) }
}

// The first pool before any move, with each part of its save changed in turn.
pub fn later_saves() -> List<Session> {
  base = first_pool([])
  [
    Session(:cove, 1),
    Session { ..base, number: 2 },
    Session { ..base, moves: [:drop(shape("5 medium oval"))] },
    Session { ..base, moves: [:call_shy_crab] },
    Session { ..base, moves: [:wait_for_storm] },
    Session { ..base, notes: base.notes.reversed() },
    Session { ..base, shows_hints: false },
  ]
}
