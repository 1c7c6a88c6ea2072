// A tab whose save failed goes on with its game, and goes on following the other tabs.
import random
import test_tabs { BrowserTab, css, open_blank_tab, open_tab, wait }
import ./deal { PoolNumber }
import ./player {
  caption_shown, click_if_possible, drop_shell, homes_shown, make, reach_the_task, start_pool,
}
import ./setup { noted_alike, save_key, saved_text, store_game, store_text }

with test_tabs

const failure = "Your changes couldn't be saved on this device."

fn drop_unsaved(tab: BrowserTab, label: Str) {
  tab.set_storage_full(true)
  drop_shell(tab, label)
  tab.set_storage_full(false)
  tab.click("Dismiss")
}

test "the game goes on when the browser can't save it" {
  tab = open_tab("/")
  drop_shell(tab, "9 light slit")
  tab.set_storage_full(true)
  make(tab, "5 medium oval")
  tab.click("Drop it")
  expect caption_shown(tab) == "A new shell lands: 5 medium oval."
  wait(30s)
  drop_shell(tab, "4 heavy oval")
  expect homes_shown(tab)[0] == "4 heavy oval" and tab.is_visible("3 shells left")
  tab.click("Otto: size 4")
  expect tab.is_checked("Otto: size 4") and tab.is_visible("3 shells left")
}

test "a save that failed isn't taken for a missed one" {
  tab = open_blank_tab()
  tab.set_storage_full(true)
  tab.visit("/?pool=cove-7")
  tab.click("Otto: size 4")
  tab.click("Cross out what’s ruled out")
  expect tab.is_checked("Otto: size 4") and tab.is_checked("Cross out what’s ruled out")
  start_pool(tab, 8)
  tab.set_storage_full(false)
  drop_shell(tab, "5 medium oval")
  tab.reload()
  expect tab.is_visible("Cove #8") and tab.is_visible("5 shells left")
}

test "a tab that couldn't save its win warns before it ends another tab's new game" {
  (tab, other) = (open_tab("/"), open_tab("/"))
  reach_the_task(tab)
  drop_unsaved(tab, "4 medium round")
  expect tab.has_text(css(".outcome h2"), "Pip is home!")
  start_pool(other, 7, level: "Reef")
  drop_shell(other, "5 medium oval")
  tab.click("New pool")
  expect tab.is_visible("This ends your game in Reef #7.")
  tab.click("Cancel")
  for either in [tab, other] {
    expect either.is_visible("Reef #7") and either.is_visible("4 shells left")
  }
}

fn play_on_and_reload(tab: BrowserTab) {
  drop_shell(tab, "4 heavy oval")
  drop_shell(tab, "4 medium round")
  tab.click("Mabel: size 4")
  tab.reload()
}

test "an unsaved drop gives way to another tab's note, and what's played next is saved" {
  (tab, other) = (open_tab("/"), open_tab("/"))
  drop_unsaved(tab, "5 medium oval")
  other.click("Otto: size 4")
  expect tab.is_checked("Otto: size 4") and tab.is_visible("6 shells left")
  play_on_and_reload(tab)
  expect tab.is_visible("4 shells left")
  expect tab.is_checked("Otto: size 4") and tab.is_checked("Mabel: size 4")
}

test "an unsaved drop that's still playing ends at once when another tab saves a note" {
  (tab, other) = (open_tab("/"), open_tab("/"))
  tab.set_storage_full(true)
  tab.click("Drop it")
  wait(1s)
  expect tab.is_visible("Skip") and tab.is_visible("5 shells left")
  tab.set_storage_full(false)
  other.click("Otto: size 4")
  expect not tab.is_visible("Skip")
  expect tab.is_checked("Otto: size 4") and tab.is_visible("6 shells left")
}

test "if no other tab saves, an unsaved drop is saved once there's room" {
  (tab, other) = (open_tab("/"), open_tab("/"))
  drop_unsaved(tab, "5 medium oval")
  play_on_and_reload(tab)
  for either in [tab, other] {
    expect either.is_visible("3 shells left") and either.is_checked("Mabel: size 4")
  }
}

test "a tab that has given up its unsaved play says so again if its next save fails" {
  (tab, other) = (open_tab("/"), open_tab("/"))
  drop_unsaved(tab, "5 medium oval")
  other.click("Otto: size 4")
  tab.set_storage_full(true)
  tab.click("Mabel: size 4")
  expect tab.is_visible(failure) and tab.is_checked("Otto: size 4")
}

type Step = note | switch | drop | skip | call | storm | new_pool | heard_save | missed_save

// Each step is given a pool's number of its own, so that no two of them save the same game.
fn perform(tab: BrowserTab, step: Step, number: PoolNumber) {
  match step {
    :note => click_if_possible(tab, "Otto: size {1 + number % 9}")
    :switch => tab.click("Cross out what’s ruled out")
    :drop => click_if_possible(tab, css(".go button"))
    :skip => click_if_possible(tab, "Skip")
    :call | :storm => {
      click_if_possible(tab, if step == :call { "Call Pip" } else { "Wait for the storm" })
      click_if_possible(tab, "End the study")
    }
    :new_pool => {
      start_pool(tab, number)
      click_if_possible(tab, "Cancel")
    }
    :heard_save | :missed_save => {
      theirs = noted_alike(:shallows, number, "5 medium oval")
      store_game(tab, theirs, is_heard: step == :heard_save)
    }
  }
}

test "whichever saves fail, a tab plays and follows like one whose saves all work" {
  set_time_limit(120s)
  var rng = random.stream(each(0..8), 0)
  (tab, roomy) = (open_tab("/"), open_tab("/", browser: "roomy"))
  for number in 2..52 {
    is_full = rng.below(4) > 0
    tab.set_storage_full(is_full)
    step = Step.all[rng.below(Step.all.size)]
    (had, roomy_had) = (saved_text(tab), saved_text(roomy))
    for either in [tab, roomy] { perform(either, step, number) }

    // A save has all the play so far, and the player is told when that begins to go unsaved.
    latest = saved_text(roomy)
    is_refused = is_full and step is not (:heard_save | :missed_save)
    expect saved_text(tab) == (if is_refused or latest == roomy_had { had } else { latest })
    expect tab.is_visible(failure) == (is_refused and had == roomy_had and latest != had)
    click_if_possible(tab, "Dismiss")
    expect tab.screen() == roomy.screen()
  }
}

test "unsaved play outlasts storage that's cleared or can't be read, and is then saved" {
  tab = open_tab("/")
  tab.click("Otto: size 4")
  drop_unsaved(tab, "5 medium oval")
  text: Text? = each(none, some("not a game"))
  store_text(tab, text, is_heard: each(true, false))
  play_on_and_reload(tab)
  expect tab.is_visible("3 shells left") and tab.is_checked("Otto: size 4")
  expect tab.stored(:local, "{save_key}.unread") == text
}
