// A tab whose save failed goes on following the others.
import test_tabs { BrowserTab, css, open_tab }
import ./player { drop_shell, reach_the_task }

with test_tabs

fn drop_unsaved(tab: BrowserTab, label: Str) {
  tab.set_storage_full(true)
  drop_shell(tab, label)
  tab.set_storage_full(false)
  tab.click("Dismiss")
}

test "a tab that couldn't save its win warns before it ends another tab's new game" {
  (tab, other) = (open_tab("/"), open_tab("/"))
  reach_the_task(tab)
  drop_unsaved(tab, "4 medium round")
  expect tab.has_text(css(".outcome h2"), "Pip is home!")
  other.click("New pool")
  other.click("Reef")
  other.type("Pool number", "7")
  other.click("Wade in")
  drop_shell(other, "5 medium oval")
  tab.click("New pool")
  expect tab.is_visible("This ends your game in Reef #7.")
  tab.click("Cancel")
  for either in [tab, other] {
    expect either.is_visible("Reef #7") and either.is_visible("4 shells left")
  }
}

fn play_on_and_reload(tab: BrowserTab) {
  drop_shell(tab, "4 heavy oval")
  drop_shell(tab, "4 medium round")
  tab.click("Mabel: size 4")
  tab.reload()
}

test "an unsaved drop gives way to another tab's note, and what's played next is saved" {
  (tab, other) = (open_tab("/"), open_tab("/"))
  drop_unsaved(tab, "5 medium oval")
  other.click("Otto: size 4")
  expect tab.is_checked("Otto: size 4") and tab.is_visible("6 shells left")
  play_on_and_reload(tab)
  expect tab.is_visible("4 shells left")
  expect tab.is_checked("Otto: size 4") and tab.is_checked("Mabel: size 4")
}

test "if no other tab saves, an unsaved drop is saved once there's room" {
  (tab, other) = (open_tab("/"), open_tab("/"))
  drop_unsaved(tab, "5 medium oval")
  play_on_and_reload(tab)
  for either in [tab, other] {
    expect either.is_visible("3 shells left") and either.is_checked("Mabel: size 4")
  }
}
