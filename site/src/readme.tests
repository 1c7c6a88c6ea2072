import test_tabs { css, open_tab }
import ./helpers { first_ideals }
import ./player { call_pip_early, homes_shown, let_fall, make, still_possible, write_right_notes }

test "the short game in README.md goes as shown" with test_tabs {
  set_time_limit(120s)
  tab = open_tab("/")
  expect let_fall(tab, "Drop it") == "Mabel → Bruno → Otto → Juno"
  expect tab.texts(css(".link-in-chain:first-child li"))
    == ["Mabel took it", "Otto was outranked", "Juno was outranked", "Bruno: too big"]
  expect still_possible(tab, "otto") == "4 medium round"

  make(tab, "4 heavy oval")
  expect let_fall(tab, "Drop it") == "Mabel"
  make(tab, "4 heavy round")
  expect let_fall(tab, "Drop it") == "Otto"
  expect ["mabel", "otto", "juno", "bruno"].map(name => still_possible(tab, name))
    == first_ideals.map(ideal => "{ideal}")

  write_right_notes(tab)
  call_pip_early(tab)
  expect tab.is_visible("Pip wants Juno’s shell")
  expect tab.texts(css("figcaption")) == ["6 medium slit"]
  expect tab.is_visible("For a star, do it in a chain of 3 moves, counting Pip’s.")

  make(tab, "4 medium round")
  expect tab.texts(css(".forecast b")) == ["Otto → Juno → Pip"]
  expect let_fall(tab, "Drop it") == "Otto → Juno → Pip"
  expect homes_shown(tab)[1..].list()
    == ["4 medium round", "4 heavy round", "2 heavy slit", "6 medium slit"]
  expect tab.texts(css(".outcome h2")) == ["Pip is home! 3 of 3 stars"]
}
