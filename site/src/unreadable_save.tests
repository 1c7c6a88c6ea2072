// A save that can't be read gives way to a new game, with a notice.
import test_tabs { BrowserTab, css, open_blank_tab, open_tab, wait }
import ./player { drop_shell, pool_name }
import ./setup { open_text, save_key, store_text }

with test_tabs

const notice = "Your saved game couldn’t be read, so this is a new one."

test "a save that can't be read gets a notice, which stays until it's dismissed" {
  tab = open_text("not a game")
  expect tab.is_visible("Shallows #1") and tab.is_visible(notice)
  wait(1m)
  drop_shell(tab, "5 medium oval")
  expect tab.is_visible(notice)
  tab.click("Dismiss")
  expect not tab.is_visible(notice)
}

test "the notice stays when a link starts a pool, and a reload then has none" {
  tab = open_blank_tab()
  store_text(tab, "not a game")
  tab.visit("/?pool=cove-7")
  expect tab.is_visible("Cove #7") and tab.is_visible(notice)
  tab.reload()
  expect tab.is_visible("Cove #7") and not tab.is_visible(notice)
}

test "a save whose notes don't match its level is set aside" {
  tab = open_tab("/")
  broken = `{"level":"reef","number":3,"moves":[],"notes":[],"shows_hints":true}`
  store_text(tab, broken)
  tab.reload()
  drop_shell(tab, "5 medium oval")
  expect pool_name(tab) == "Shallows #1" and tab.is_visible("5 shells left")
}

test "a first visit has no notice" {
  expect not open_tab(each("/", "/?pool=cove-7")).is_visible(notice)
}

const readable =
  `{"level":"shallows","number":2,"moves":[],"notes":[{},{},{},{}],"shows_hints":true}`

fn unreadable() -> List<Text> {
  [
    "",
    "null",
    readable.first_bytes(40),
    readable.replace("shallows", "lagoon"),
    readable.replace("shallows", "reef"),
    readable.replace("2", "10000"),
  ]
}

type Meeting = on_opening | with_a_link | heard | missed

// Has a tab come across this text in place of its save.
fn meet(text: Str, meeting: Meeting) -> BrowserTab {
  tab = open_tab("/")
  store_text(tab, text, is_heard: meeting == :heard)
  match meeting {
    :on_opening => tab.reload()
    :with_a_link => tab.visit("/?pool=cove-7")
    :heard | :missed => tab.click("Juno: size 6")
  }

  tab
}

test "however a tab meets a save that it can't read, it says so once, and keeps the text" {
  set_time_limit(120s)
  text = each(unreadable())
  tab = meet(text, each(Meeting.all))
  expect tab.is_visible(notice)
  tab.click("Dismiss")
  tab.click("Bruno: size 3")
  expect tab.is_checked("Bruno: size 3") and not tab.is_visible(notice)
  expect tab.stored(:local, "{save_key}.unread") == text
}

test "however a tab meets a save that it can read, it says nothing" {
  expect not meet(readable, each(Meeting.all)).is_visible(notice)
}

test "a tab that's in a game goes on with it, and doesn't call it a new one" {
  tab = open_tab("/")
  drop_shell(tab, "5 medium oval")
  store_text(tab, "not a game", is_heard: each(true, false))
  tab.click("Juno: size 6")
  expect tab.is_visible("5 shells left") and not tab.is_visible(notice)
  expect tab.stored(:local, "{save_key}.unread") == "not a game"
}

test "the notice is on the first screen, and never covers a chain" {
  (width, height) = each((568, 320), (320, 568), (1280, 800))
  tab = open_text("not a game")
  tab.resize(width, height)
  shown = tab.bounding_box(css("*", text: notice))
  expect shown.y >= 0.0 and shown.y + shown.height <= F64(height)
  tab.click("Drop it")
  expect not tab.bounding_box(css("*", text: notice)).overlaps(tab.bounding_box(css(".stage")))
}
