import test_tabs { open_blank_tab, open_tab, wait }
import ./player { drop_shell, open_save }

with test_tabs

const notice = "Your saved game couldn’t be read, so this is a new one."

test "a save that can't be read gets a notice, which stays until it's dismissed" {
  tab = open_save("not a game")
  expect tab.is_visible("Shallows #1") and tab.is_visible(notice)
  wait(1m)
  drop_shell(tab, "5 medium oval")
  expect tab.is_visible(notice)
  tab.click("Dismiss")
  expect not tab.is_visible(notice)
}

test "the notice stays when a link starts a pool, and a reload then has none" {
  tab = open_blank_tab()
  tab.store(:local, "one-empty-shell", "not a game")
  tab.visit("/?pool=cove-7")
  expect tab.is_visible("Cove #7") and tab.is_visible(notice)
  tab.reload()
  expect tab.is_visible("Cove #7") and not tab.is_visible(notice)
}

test "a first visit has no notice" {
  expect not open_tab(each("/", "/?pool=cove-7")).is_visible(notice)
}
