// A chain plays in full view, on any screen.
import test_tabs { BrowserTab, css, open_blank_tab, open_tab, wait }
import ./bubbles { expect_clear_bubbles }
import ./chain_kinds { ChainKind, start_chain }
import ./deal { PoolNumber }
import ./game { Move }
import ./helpers { shape }
import ./player { caption_shown, count_shown, diary_shown, drop_next, make, place_of, plan }
import ./session { Session }
import ./setup { noted_alike, store_game }

with test_tabs

data Screen { width: Int, height: Int }

fn expect_in_view(tab: BrowserTab, screen: Screen) {
  for box in tab.bounding_boxes(
    css(".pool, .crab, .speech, .caption, .caption :is(p, button, .tally)")
  ) {
    expect box.x >= 0.0 and box.x + box.width <= F64(screen.width)
    expect box.y >= 0.0 and box.y + box.height <= F64(screen.height)
  }

  expect tab.count(css(".caption button")) == 3
  expect tab.is_visible("Skip") and not tab.overflows_horizontally(css("html"))
}

test "on a small screen, a drop and its replay each show the pool, the caption and Skip" {
  set_time_limit(120s)
  (width, height) = each((844, 390), (568, 320), (667, 375), (1024, 600), (320, 568))
  tab = open_tab("/?pool=reef-7")
  tab.resize(width, height)
  for start in ["Drop it", "Replay Drop 1"] {
    tab.click(start)
    wait(3s)
    expect caption_shown(tab) == "Otto, Juno, Sage, Coco and Finn inspect the new shell."
    expect tab.count(css(".crab")) == 8
    expect_in_view(tab, Screen { width, height })
    tab.click("Skip")
  }
}

// The smallest screens, common ones, and those on each side of a change in the layout.
const widths: List<Int> = [320, 390, 568, 640, 641, 844, 1056, 1057, 1920]
const heights: List<Int> = [320, 390, 448, 449, 568, 700, 1080]

fn every_screen() -> List<Screen> {
  widths
    .flat_map(width => heights.map(height => Screen { width, height }))
    .filter(screen => max(screen.width, screen.height) >= 568)
}

// In Reef #13, every crab but Pip inspects this shell, so its caption is as long as they come.
const crowd_pleaser = "5 light slit"

fn reef(number: PoolNumber, moves: [Move]) -> Session {
  noted_alike(:reef, number, crowd_pleaser, moves: moves)
}

fn moves_before(kind: ChainKind) -> List<Move> {
  kind.moves_before(lively: crowd_pleaser, miss: "1 heavy round")
}

// With less motion, nothing is measured while it's still growing or sliding.
fn open_reef() -> BrowserTab {
  tab = open_blank_tab()
  tab.set_reduced_motion(true)
  tab.visit("/?pool=reef-13")
  make(tab, crowd_pleaser)
  tab
}

// The controls keep the focus as the page is scrolled up, so the pool may be below the screen.
fn start_by_key(tab: BrowserTab, kind: ChainKind) {
  tab.focus(kind.button)
  tab.scroll_by(css(".pool"), 0.0, -5000.0)
  tab.press("enter")
}

test "however a chain starts, on whatever screen, it's in view, and stays so as its caption grows" {
  set_time_limit(5m)

  // The other kinds start from the same places on the page as these do.
  kind = each(ChainKind.study_drop, ChainKind.replay, ChainKind.answer, ChainKind.early_storm)
  is_by_key = kind == :study_drop and each(false, true)
  tab = open_reef()
  for screen in every_screen() {
    tab.resize(screen.width, screen.height)
    store_game(tab, reef(13, moves_before(kind)))
    if is_by_key { start_by_key(tab, kind) } else { start_chain(tab, kind) }
    expect_in_view(tab, screen)
    wait(1s)
    expect_in_view(tab, screen)
    tab.click("Skip")
  }
}

// How wide the crabs' words, and a name, are drawn on this screen.
fn lettering_on(tab: BrowserTab, screen: Screen) -> List<F64> {
  tab.resize(screen.width, screen.height)
  tab.bounding_boxes(css(".words, .speaker, .crab-pip .name")).map(box => box.width)
}

test "the crabs' words are never smaller than on an upright phone, unless the screen is narrower" {
  set_time_limit(120s)
  tab = open_reef()
  tab.click("Drop it")
  wait(1s)
  on_a_phone = lettering_on(tab, Screen { width: 390, height: 700 })
  for screen in every_screen().filter(each => each.width >= 390) {
    for index, width in lettering_on(tab, screen) { expect width >= on_a_phone[index] }
  }
}

test "where there's room for the whole stage, the pool fills its width, and a drop scrolls nothing" {
  (width, height, pool_width) = each(
    (320, 640, 304.0),
    (390, 700, 374.0),
    (768, 1024, 728.0),
    (1100, 660, 656.0),
    (1280, 800, 856.0),
  )
  tab = open_reef()
  tab.resize(width, height)
  before = tab.bounding_box(css(".pool"))
  tab.click("Drop it")
  expect before.width == pool_width and tab.bounding_box(css(".pool")) == before
}

test "in a storm on Reef, both chains play in full view, with no bubble over a neighbor" {
  set_time_limit(120s)
  screen = each(
    Screen { width: 390, height: 700 },
    Screen { width: 844, height: 390 },
    Screen { width: 1440, height: 900 },
  )
  tab = open_reef()
  tab.resize(screen.width, screen.height)
  store_game(tab, reef(7, []))
  pool_width = tab.bounding_box(css(".pool")).width
  store_game(tab, reef(7, [:wait_for_storm]))
  expect tab.is_visible("Pip wants Mabel’s shell") and tab.has_text(css(".bonus"), " 14 moves")
  expect tab.texts(css("figcaption")) == ["4 light oval"]
  plan(tab, "3 light slit", "2 medium oval")

  for keeper in ["sage", "pip"] {
    drop_next(tab)
    wait(1s)

    // Each of the seven moves has an inspection before it, and so has the leftover.
    for _ in 0..8 {
      expect tab.has_text(css(".caption p"), "inspect")
        or tab.has_text(css(".caption p"), "to look")
      expect tab.bounding_box(css(".pool")).width == pool_width
      expect_in_view(tab, screen)
      expect_clear_bubbles(tab)
      wait(4100ms)
    }

    expect place_of(tab, ".prop:has(.glow)") == place_of(tab, ".crab-{keeper}")
  }

  expect diary_shown(tab) == ["Try 1, second drop · 7 moves", "Try 1, first drop · 7 moves"]
  expect tab.has_text(css(".outcome h2"), "Pip is home!")
}

test "the plan and its forecast fit the stage, at any width" {
  set_time_limit(120s)
  tab = open_reef()
  store_game(tab, reef(7, [:wait_for_storm]))
  plan(tab, "9 medium round", "9 medium round")
  for _ in 0..2 {
    for width in widths {
      tab.resize(width, 700)
      expect not tab.overflows_horizontally(
        css(`html, .planner, .workbench, [role="tab"], .go button`)
      )
    }

    drop_next(tab)
    tab.click("Skip")
  }
}

test "a long chain can be stepped through by keyboard, in full view, and no control moves" {
  set_time_limit(120s)
  (width, height) = each((320, 568), (545, 568), (568, 320), (641, 448), (1440, 900))
  tab = open_reef()
  tab.resize(width, height)
  store_game(tab, reef(7, [:wait_for_storm, :drop(shape("3 light slit"))]))
  tab.press_in("Replay Try 1, first drop", "enter")
  for key in ["tab", "enter"] { tab.press(key) }
  expect tab.is_focused("Play")
  tab.press("tab")
  controls = css(".caption button, .workbench")
  places = tab.bounding_boxes(controls)
  var shown = List<(Text, Text)>()
  while tab.is_visible("Next") {
    expect_in_view(tab, Screen { width, height })
    expect tab.is_focused("Next") and tab.bounding_boxes(controls) == places
    shown.push((caption_shown(tab), count_shown(tab)))
    tab.press(if shown.size % 2 == 0 { "enter" } else { "space" })
  }

  expect shown.size == 24
  expect shown[21] == ("Coco moves in, and leaves behind 7 light round.", "Move 7 of 7")
}

test "Pause, Play and Next each bring back a pool that was scrolled away" {
  set_time_limit(120s)
  screen = each(Screen { width: 320, height: 568 }, Screen { width: 568, height: 320 })
  tab = open_reef()
  tab.resize(screen.width, screen.height)
  tab.click("Drop it")
  for button in ["Pause", "Play", "Next"] {
    tab.focus(button)
    tab.scroll_by(css(".caption"), 0.0, 200.0)
    expect tab.bounding_box(css(".pool")).y < 0.0
    tab.press("enter")
    expect_in_view(tab, screen)
  }
}

test "a two-figure count fits beside buttons that are sized for a finger" {
  set_time_limit(120s)
  screen = each(Screen { width: 320, height: 568 }, Screen { width: 568, height: 320 })
  tab = open_blank_tab()
  tab.add_touch_screen()
  tab.set_reduced_motion(true)
  tab.resize(screen.width, screen.height)
  tab.visit("/")
  store_game(tab, reef(7, moves_before(:pair_answer)))
  tab.tap("Watch the answer")
  tab.tap("Pause")
  place = tab.bounding_box("Next")
  while count_shown(tab) != "Move 14 of 14" { tab.tap("Next") }
  expect_in_view(tab, screen)
  expect tab.bounding_box("Next") == place
  expect tab.bounding_box(css(".tally")).x >= tab.bounding_box(css(".caption p")).x
}

// A test can't set the browser's text size. The page is laid out in rems, so it's given a window
// that's as many rems across and down as this one would be with such text.
fn with_text_of(pixels: Int, screen: Screen) -> Screen {
  Screen { width: screen.width * 16 / pixels, height: screen.height * 16 / pixels }
}

// The stage cuts off whatever sticks out of it.
fn expect_whole_controls(tab: BrowserTab, screen: Screen) {
  stage = tab.bounding_box(css(".stage"))
  expect stage.x >= 0.0 and stage.x + stage.width <= F64(screen.width)
  for box in tab.bounding_boxes(css(".tally, .caption button")) {
    expect box.x >= stage.x and box.x + box.width <= stage.x + stage.width
    expect box.y >= 0.0 and box.y + box.height <= F64(screen.height)
  }

  expect not tab.overflows_horizontally(css(".controls > *"))
}

test "with larger text on a phone, a replay's count and buttons are whole" {
  phone = each(Screen { width: 320, height: 568 }, Screen { width: 390, height: 664 })
  screen = with_text_of(each(20, 24), phone)
  tab = open_tab("/")
  tab.resize(screen.width, screen.height)
  for button in ["Drop it", "Skip", "Replay Drop 1", "Next", "Next", "Next"] { tab.click(button) }
  expect tab.texts(css(".tally, .caption button")) == ["Move 1 of 4", "Play", "Next", "Skip"]
  expect_whole_controls(tab, screen)
}

// The answer in this pool has 14 moves, and long captions.
fn pause_a_long_answer(has_touch: Bool) -> BrowserTab {
  tab = open_blank_tab()
  if has_touch { tab.add_touch_screen() }
  tab.set_reduced_motion(true)
  tab.visit("/")
  store_game(tab, reef(7, moves_before(:pair_answer)))
  for button in ["Watch the answer", "Pause"] { tab.click(button) }
  tab
}

test "the widest count and the buttons are whole in any window, with text of up to 24 pixels" {
  set_time_limit(120s)
  tab = pause_a_long_answer(each(false, true))
  while count_shown(tab) != "Move 14 of 14" { tab.click("Next") }

  // Larger text makes a window narrower in rems, so those under 320 are tried closely.
  narrow = List.filled_by(27, step => Screen { width: 213 + 4 * step, height: 378 })
  for screen in narrow + every_screen().map(each => with_text_of(24, each)) {
    tab.resize(screen.width, screen.height)
    for button in ["Play", "Pause"] { tab.press_in(button, "enter") }
    expect_whole_controls(tab, screen)
  }
}

test "with the largest text on the smallest phone, the buttons stay whole, and none moves" {
  set_time_limit(120s)
  screen = with_text_of(24, Screen { width: 320, height: 568 })
  tab = pause_a_long_answer(true)
  tab.resize(screen.width, screen.height)

  // The notebook is wider than this window, so the page may have been scrolled sideways.
  tab.scroll_by(css(".caption"), 200.0, 0.0)
  tab.tap("Next")
  places = tab.bounding_boxes(css(".caption button"))
  while tab.is_visible("Next") {
    expect_whole_controls(tab, screen)
    expect tab.bounding_boxes(css(".caption button")) == places
    tab.tap("Next")
  }
}
