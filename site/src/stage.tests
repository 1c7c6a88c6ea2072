import test_tabs { BrowserTab, css, open_tab, wait }
import ./helpers { starting_homes }
import ./player {
  caption_shown, drop_shell, homes_shown, make, nth, place_of, reach_the_task, shell_drawn,
}

with test_tabs

// "5 medium oval" goes to Mabel, whose shell goes to Bruno, his to Otto, and Otto's to Juno, who
// is one step nearer to her ideal in it.
const after_first_drop: List<Text> = [
  "5 medium oval", "3 light round", "6 medium slit", "2 heavy slit", "1 light round",
]

test "a drop plays out: who inspects, who takes it, and who inherits" {
  tab = open_tab("/")
  tab.click("Drop it")
  expect caption_shown(tab) == "A new shell lands: 5 medium oval."
  wait(1s)
  expect tab.texts(css(".speech .words")) == ["I want it!", "I want it!", "I want it!", "Too big"]
  expect homes_shown(tab) == starting_homes
  wait(2200ms)
  expect caption_shown(tab) == "Mabel wants it, and outranks Otto and Juno."
  wait(900ms)
  expect homes_shown(tab)[0] == "5 medium oval"
  expect tab.texts(css(".vacant-label")) == ["2 heavy slit"]
  wait(1s)
  expect caption_shown(tab) == "Otto and Bruno inspect Mabel’s old shell."
  expect tab.texts(css(".speech-otto .words")) == ["Too heavy"]
  wait(20s)
  expect homes_shown(tab) == after_first_drop and not tab.is_visible("Skip")
  expect caption_shown(tab).starts_with("That made 4 moves.")
}

test "skipping ends where watching would, and the old chain doesn't come back" {
  tab = open_tab("/")
  drop_shell(tab, "5 medium oval")
  expect homes_shown(tab) == after_first_drop
  wait(5s)
  expect homes_shown(tab) == after_first_drop and tab.count(css(".prop")) == 5
}

test "a reload in the middle of a chain keeps the drop" {
  tab = open_tab("/")
  tab.click("Drop it")
  wait(2s)
  tab.reload()
  expect homes_shown(tab) == after_first_drop and tab.is_visible("5 shells left")
}

fn all_but_the_pool(tab: BrowserTab) -> List<Text> {
  tab.texts(css(".desk, .diary, .workbench, .outcome, .forecast"))
    + tab.texts(css(".ruled-out, .against"))
}

test "nothing outside the pool tells how a chain will end until it has been watched" {
  // The first drop is part of the study, the second is a try that fails, and the third wins.
  (is_try, label) =
    each((false, "5 medium oval"), (true, "3 medium slit"), (true, "4 medium round"))
  tab = open_tab("/")
  if is_try { reach_the_task(tab) }
  make(tab, label)
  before = all_but_the_pool(tab).filter(text => not text.starts_with("If your notes"))
  tab.click("Drop it")

  // All that changes is that the shell has been spent.
  spent = before.map(text => text.replace("6 shells", "5 shells").replace("3 tries", "2 tries"))
  while tab.is_visible("Skip") {
    expect all_but_the_pool(tab) == spent
    wait(800ms)
  }

  expect all_but_the_pool(tab) != spent
}

test "all through a chain, each crab is drawn under the one shell that its tag names" {
  set_time_limit(120s)
  tab = open_tab("/")
  tab.click("Drop it")
  var captions = Set<Text>()
  while tab.is_visible("Skip") {
    props = List.filled_by(tab.count(css(".prop")), index => nth(".prop", index))
    drawn = props.map(prop => (place_of(tab, prop), shell_drawn(tab, prop)))
    for rank, home in homes_shown(tab) {
      place = place_of(tab, nth(".crab", rank))
      expect drawn.filter(each => each.0 == place) == [(place, home)]
    }

    expect drawn.size == 6
    expect [shell_drawn(tab, ".prop:not(.prop-worn)")] == tab.texts(css(".vacant-label"))
    captions.add(caption_shown(tab))
    wait(850ms)
  }

  // That's the landing, three frames for each of four moves, and two for the leftover.
  expect captions.size == 15
}
