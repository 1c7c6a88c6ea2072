import test_tabs { BrowserTab, css, open_tab, wait }
import ./player {
  begin_storm_early, forecast_shown, let_fall, plan, plan_shown, shells_drawn, write_right_notes,
}
import ./setup { first_storm, open_game }

with test_tabs

test "either shell can be adjusted, and the one over the pool is always the next to fall" {
  tab = open_game(first_storm)
  plan(tab, "2 light slit", "8 heavy round")
  expect tab.texts(css(".preview text")) == ["2 light slit"] and tab.is_checked("heavy")
  tab.click(css(`[role="tab"]`, showing: "First"))
  expect tab.value("Size") == "2" and tab.is_checked("light") and tab.is_checked("slit")
  tab.click("oval")
  expect plan_shown(tab) == ["2 light oval", "8 heavy round"]
  expect shells_drawn(tab, `[role="tab"]`) == plan_shown(tab)
}

test "after a failed try the plan is still set, and the controls are on its first shell" {
  tab = open_game(first_storm)
  plan(tab, "4 heavy oval", "9 light slit")
  for button in ["Drop the first", "Drop the second"] { _ = let_fall(tab, button) }
  expect plan_shown(tab) == ["4 heavy oval", "9 light slit"] and tab.value("Size") == "4"
}

test "a reload between the drops keeps the shell that fell, and forgets the one that was planned" {
  tab = open_tab("/")
  write_right_notes(tab)
  begin_storm_early(tab)
  tab.click("Skip")
  plan(tab, "4 heavy oval", "3 medium slit")
  _ = let_fall(tab, "Drop the first")
  expect forecast_shown(tab)[0] == "Second: Bruno → Pip"
  tab.reload()
  expect tab.texts(css(".planned small")) == ["First shell, dropped", "Second shell"]
  expect plan_shown(tab) == ["4 heavy oval", "5 medium oval"]
  expect forecast_shown(tab)
    == ["Second: nobody moves", "If your notes are right, Bruno ends up in Pip’s shell."]
}

test "a storm can be waited for, planned and won by keyboard" {
  tab = open_tab("/")
  write_right_notes(tab)
  tab.press_in("Wait for the storm", "enter")
  tab.press_in("End the study", "enter")
  for button in ["Pause", "Next", "Skip"] {
    tab.press("tab")
    expect tab.is_focused(button)
  }

  tab.press("enter")

  // From the pool, Tab goes to the two shells, and then through the controls.
  tab.press("tab")
  expect tab.is_focused(css(`[role="tab"]`, showing: "First"))
  to_the_size(tab)
  for key in ["left", "left", "tab", "tab", "left"] { tab.press(key) }
  tab.press_in(css(`[role="tab"]`, showing: "First"), "right")
  to_the_size(tab)
  for key in ["left", "tab", "right", "tab", "tab"] { tab.press(key) }
  expect plan_shown(tab) == ["3 medium slit", "4 heavy oval"]
  for button in ["Drop the first", "Drop the second"] {
    expect tab.is_focused(button)
    tab.press("enter")
    wait(30s)
  }

  expect tab.texts(css(".outcome h2")) == ["Pip is home! 3 of 3 stars"]
}

// The tabs' panel is a stop of its own.
fn to_the_size(tab: BrowserTab) {
  for _ in 0..2 { tab.press("tab") }
  expect tab.is_focused("Size")
}
