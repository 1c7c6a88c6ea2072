import test_tabs { css, open_tab }
import ./player { call_pip_early, drop_shell, reach_the_task, write_note }
import ./setup { first_storm, open_game }

with test_tabs

test "the first pool shows each crab by rank, in its own shell" {
  tab = open_tab("/")
  expect tab.texts(css(".crab .name")) == ["1. Mabel", "2. Otto", "3. Juno", "4. Bruno", "5. Pip"]
  expect tab.texts(css(".crab .home"))
    == ["2 heavy slit", "6 medium slit", "5 medium slit", "3 light round", "1 light round"]
  expect tab.count(css(".prop")) == 5
}

test "the largest pool fits a phone, from the first drop to the end" {
  tab = open_tab("/?pool=reef-3")
  tab.resize(360, 740)
  drop_shell(tab, "5 medium oval")
  expect not tab.overflows_horizontally(css("html"))
  tab.click(css(".card-otto summary"))
  for name in ["Mabel", "Otto", "Juno", "Bruno", "Sage", "Coco", "Finn"] {
    write_note(tab, name, "5 medium oval")
  }

  call_pip_early(tab)
  expect not tab.overflows_horizontally(css("html"))
  drop_shell(tab, "5 medium oval")
  expect tab.is_visible("Play another") and not tab.overflows_horizontally(css("html"))
}

test "a random run of clicks, keys and reloads doesn't break the page" {
  set_time_limit(120s)
  tab = open_tab("/")
  tab.run_random_steps(100)
}

test "nor does one that starts at the final task" {
  set_time_limit(120s)
  tab = open_tab("/")
  reach_the_task(tab)
  tab.run_random_steps(100)
}

test "nor does one that starts in a storm" {
  set_time_limit(120s)
  open_game(first_storm).run_random_steps(100)
}
