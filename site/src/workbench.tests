import json
import test_tabs { css, open_tab, wait }
import ./game { Move }
import ./helpers { shape }
import ./player { caption_shown, make, plan, pool_name, shell_drawn, shells_drawn, start_pool }
import ./session { Session }
import ./setup { first_storm, open_game, saved_text }

with test_tabs

test "the shell over the pool follows the controls" {
  tab = open_tab("/")
  make(tab, "8 heavy slit")
  expect tab.texts(css(".preview text")) == ["8 heavy slit"]
  expect tab.count(css(".preview .weight-heavy")) == 1
  expect tab.attribute(css(".preview .mouth"), "rx") == "4"
  expect shell_drawn(tab, ".preview") == "8 heavy slit"
  expect shells_drawn(tab, "fieldset:first-of-type .choice")
    == ["9 light slit", "9 medium slit", "9 heavy slit"]
  expect shells_drawn(tab, "fieldset:last-of-type .choice")
    == ["9 heavy slit", "9 heavy oval", "9 heavy round"]
  expect tab.is_checked("heavy") and not tab.is_checked("medium")
}

test "the shell that's been made outlasts a new pool, but not a reload" {
  tab = open_tab("/")
  make(tab, "8 heavy slit")
  start_pool(tab, 2)
  expect pool_name(tab) == "Shallows #2" and tab.texts(css(".preview text")) == ["8 heavy slit"]
  tab.reload()
  expect tab.texts(css(".preview text")) == ["5 medium oval"]
}

test "a second press during a chain doesn't spend another shell" {
  tab = open_tab("/")
  expect tab.is_visible("6 shells left")
  tab.double_click("Drop it")
  tab.press_in("Drop it", "enter")
  wait(30s)
  expect tab.is_visible("5 shells left")
}

test "Enter on the size, a weight or an opening does nothing, and on the button it drops" {
  tab = open_tab("/")
  for control in ["Size", "heavy", "round"] { tab.press_in(control, "enter") }
  expect not tab.is_visible("Skip") and tab.is_visible("6 shells left")
  expect tab.texts(css(".preview text")) == ["5 medium oval"]
  tab.press_in("heavy", "space")
  tab.press_in("Drop it", "enter")
  expect caption_shown(tab) == "A new shell lands: 5 heavy oval."
}

test "in a storm, Enter on a weight of the second shell drops neither" {
  tab = open_game(first_storm)
  plan(tab, "3 medium slit", "4 heavy oval")
  tab.press_in("light", "enter")
  expect not tab.is_visible("Skip") and tab.is_visible("Drop the first")
  expect tab.texts(css(".planned b")) == ["3 medium slit", "4 heavy oval"]
}

// The moves that come before a drop of the study, a try, and each drop of a pair.
fn before_each_kind_of_drop() -> List<List<Move>> {
  [[], [:call_shy_crab], [:wait_for_storm], [:wait_for_storm, :drop(shape("9 light slit"))]]
}

type Press = click | tap | enter | space

test "no key spends a shell on the way to the drop button, and any press of that spends one" {
  set_time_limit(120s)
  session = Session { ..Session(:shallows, 1), moves: each(before_each_kind_of_drop()) }
  tab = open_game(session)
  button = css(".go button")
  tab.focus(css(".stage"))
  while not tab.is_focused(button) {
    // Three presses of an arrow go round a row of choices.
    for key in ["enter", "shift+enter", "ctrl+enter", "space", "right"].repeat(3) {
      tab.press(key)
      expect saved_text(tab) == json.encode(session)
    }

    tab.press("tab")
  }

  hovering = shape(tab.texts(css(".preview text")).join(""))
  match each(Press.all) {
    :click => tab.click(button)
    :tap => tab.tap(button)
    :enter => tab.press("enter")
    :space => tab.press("space")
  }

  expect saved_text(tab)
    == json.encode(Session { ..session, moves: session.moves + [:drop(hovering)] })
}
