import test_tabs { css, open_tab }
import ./player { caption_shown, open_storm, plan }

with test_tabs

test "Enter on the size, a weight or an opening does nothing, and on the button it drops" {
  tab = open_tab("/")
  for control in ["Size", "heavy", "round"] { tab.press_in(control, "enter") }
  expect not tab.is_visible("Skip") and tab.is_visible("6 shells left")
  expect tab.texts(css(".preview text")) == ["5 medium oval"]
  tab.press_in("heavy", "space")
  tab.press_in("Drop it", "enter")
  expect caption_shown(tab) == "A new shell lands: 5 heavy oval."
}

test "in a storm, Enter on a weight of the second shell drops neither" {
  tab = open_storm()
  plan(tab, "3 medium slit", "4 heavy oval")
  tab.press_in("light", "enter")
  expect not tab.is_visible("Skip") and tab.is_visible("Drop the first")
  expect tab.texts(css(".planned b")) == ["3 medium slit", "4 heavy oval"]
}
