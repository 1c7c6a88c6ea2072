import json
import test_tabs { css, open_tab, role, wait }
import ./helpers { shape, starting_homes }
import ./player { caption_shown, drop_shell, homes_shown, pool_name, reach_the_task, start_pool }
import ./session { Session }
import ./setup { saved_text, store_text }

with test_tabs

test "a new pool starts afresh, even in the middle of a chain" {
  tab = open_tab("/")
  tab.click("Otto: size 4")
  tab.click("Drop it")
  tab.click("New pool")
  expect tab.is_visible("This ends your game in Shallows #1.")
  tab.click("Reef")
  tab.type("Pool number", "42")
  tab.click("Wade in")
  expect pool_name(tab) == "Reef #42" and not tab.is_visible("Skip")
  expect tab.count(css(".crab")) == 8 and tab.count(css(".crab-card")) == 7
  expect tab.count(css(".notebook input:checked")) == 0
  wait(30s)
  expect tab.is_visible("5 shells left") and tab.count(css(".nothing-yet")) == 1
}

test "a number that isn't a pool's can't be started, and canceling keeps the game" {
  tab = open_tab("/")
  drop_shell(tab, "5 medium oval")
  tab.click("New pool")
  for number in ["", "0", "10000", "crab"] {
    tab.type("Pool number", number)
    tab.press_in("Pool number", "enter")
    expect tab.is_disabled("Wade in")
  }

  tab.click("Cancel")
  expect pool_name(tab) == "Shallows #1" and tab.is_visible("5 shells left")
}

test "a finished game can be shared, and played again" {
  tab = open_tab("/")
  reach_the_task(tab)
  drop_shell(tab, "4 medium round")
  tab.click("Share")
  text = tab.copied() else panic("nothing was copied")
  expect text.starts_with("One Empty Shell, Shallows #1: 3 of 3 stars. http")
  expect text.ends_with("/?pool=shallows-1")
  tab.click("Play another")
  expect tab.count(css(".alert")) == 0
  tab.type("Pool number", "1")
  tab.click("Wade in")
  expect homes_shown(tab) == starting_homes and tab.is_visible("Pip is hiding")
}

test "a link opens its pool, and a reload doesn't follow it again" {
  tab = open_tab("/?pool=cove-7")
  expect pool_name(tab) == "Cove #7" and tab.count(css(".crab")) == 7
  start_pool(tab, 8)
  tab.reload()
  expect pool_name(tab) == "Cove #8"
}

test "a link asks before it ends a game in progress, and leaves its own game be" {
  tab = open_tab("/")
  drop_shell(tab, "5 medium oval")
  tab.visit("/?pool=shallows-1")
  expect tab.is_visible("5 shells left") and tab.count(role(:dialog)) == 0
  tab.visit("/?pool=reef-9")
  expect pool_name(tab) == "Shallows #1" and tab.count(role(:dialog)) == 1
  tab.click("Wade in")
  expect pool_name(tab) == "Reef #9"
}

test "a link needn't ask if only the switch was touched, and each level sets that afresh" {
  switch = "Cross out what’s ruled out"
  tab = open_tab("/")
  expect caption_shown(tab)
    == "Every crab here is in the wrong shell. Make a new one, and drop it in."
  tab.click(switch)
  for (slug, name, is_on) in [
    ("cove-7", "Cove #7", false),
    ("reef-7", "Reef #7", false),
    ("shallows-2", "Shallows #2", true),
  ] {
    tab.visit("/?pool={slug}")
    expect pool_name(tab) == name and tab.count(role(:dialog)) == 0
    expect tab.is_checked(switch) == is_on
  }
}

test "a link leaves its own finished game be, and replaces another without asking" {
  tab = open_tab("/")
  reach_the_task(tab)
  drop_shell(tab, "4 medium round")
  tab.visit("/?pool=shallows-1")
  expect tab.texts(css(".outcome h2")) == ["Pip is home! 3 of 3 stars"]
  tab.visit("/?pool=cove-7")
  expect pool_name(tab) == "Cove #7" and tab.count(role(:dialog)) == 0
  expect tab.is_visible("6 shells left")
}

test "a broken link says so, and leaves the game playable" {
  tab = open_tab("/?pool=lagoon-3")
  expect tab.is_visible("That link doesn’t name a pool.") and pool_name(tab) == "Shallows #1"
}

test "notes alone count as a game in progress" {
  tab = open_tab("/")
  tab.click("New pool")
  expect tab.count(css(".alert")) == 0
  tab.click("Cancel")
  tab.click("Otto: size 4")
  tab.click("New pool")
  expect tab.is_visible("This ends your game in Shallows #1.")
}

test "a shared link opens its pool for a friend, whatever address the game was played at" {
  tab = open_tab(each("/#top", "/#top?x", "/?from=mail", "/?from=mail#top"))
  reach_the_task(tab)
  drop_shell(tab, "4 medium round")
  tab.click("Share")
  link = tab.copied()?.cut_last(' ').1 else panic("no link was copied")
  expect link == "https://page.test/?pool=shallows-1"
  friend = open_tab("/?pool=cove-7", browser: "friend")
  friend.visit(link.replace("https://page.test", ""))
  expect pool_name(friend) == "Shallows #1"
}

test "pressing a key again on New pool doesn't erase the game" {
  (key, presses) = each(("enter", 2), ("space", 2), ("enter", 3))
  tab = open_tab("/")
  for label in ["5 medium oval", "4 heavy oval"] { drop_shell(tab, label) }
  tab.click("Otto: size 4")
  tab.focus("New pool")
  for _ in 0..presses {
    tab.press(key)
    wait(100ms)
  }

  for _ in 0..2 {
    expect pool_name(tab) == "Shallows #1" and tab.is_visible("4 shells left")
    expect tab.is_checked("Otto: size 4")
    tab.reload()
  }

  tab.press_in("New pool", key)
  tab.type("Pool number", "8")
  tab.press("enter")
  expect pool_name(tab) == "Shallows #8"
}

test "Enter doesn't say yes to a link until the focus has been moved to Wade in" {
  tab = open_tab("/")
  drop_shell(tab, "5 medium oval")
  tab.visit("/?pool=reef-9")
  tab.press("enter")
  expect pool_name(tab) == "Shallows #1" and tab.is_visible("5 shells left")
  tab.visit("/?pool=reef-9")
  tab.press_in("Wade in", "enter")
  expect pool_name(tab) == "Reef #9"
}

test "with no game in progress, Enter starts the pool that's proposed" {
  tab = open_tab("/")
  tab.press_in("New pool", "enter")
  number = tab.value("Pool number")
  tab.press("enter")
  expect pool_name(tab) == "Shallows #{number}" and tab.count(role(:dialog)) == 0
}

type Opener = key | click | link

// When the game that's at stake is saved, and whether this tab hears of it.
type Arrival = earlier | heard | missed

test "however a warning comes to be shown, Enter and Space keep its game until the focus is moved" {
  set_time_limit(120s)
  (opener, arrival, had_a_game) = (each(Opener.all), each(Arrival.all), each(false, true))

  // With no game, a link doesn't ask.
  if opener == :link and arrival != :earlier and not had_a_game { return }
  at_stake = json.encode(Session { ..Session(:reef, 7), moves: [:drop(shape("5 medium oval"))] })
  tab = open_tab("/")
  if had_a_game { tab.click("Otto: size 4") }
  if arrival == :earlier { store_text(tab, at_stake) }
  match opener {
    :key => tab.press_in("New pool", "enter")
    :click => tab.click("New pool")
    :link => tab.visit("/?pool=cove-9")
  }

  if arrival != :earlier {
    // Someone who has gone to the number keeps the focus there, unless their own key finds the
    // game.
    tab.focus(each(if arrival == :heard { "Shallows" } else { "Pool number" }, "Wade in"))
    store_text(tab, at_stake, is_heard: arrival == :heard)
  }

  for key in ["enter", "enter", "space", "enter"] {
    tab.press(key)
    expect saved_text(tab) == at_stake
  }

  expect tab.is_visible("This ends your game in Reef #7.")
  for key in ["tab", "tab"] { tab.press(key) }
  expect tab.is_focused("Wade in")
  tab.press(if had_a_game { "space" } else { "enter" })
  expect tab.count(role(:dialog)) == 0 and tab.count(css(".nothing-yet")) == 1
}
