// The steps that the page tests take, and how they read the page back.
import test_tabs { BrowserTab, css, open_tab, wait }
import ./helpers { first_ideals, shape }

pub fn click_if_possible(tab: BrowserTab, target: Str) {
  if tab.is_visible(target) and tab.is_enabled(target) { tab.click(target) }
}

pub fn make(tab: BrowserTab, label: Str) {
  wanted = shape(label)
  tab.type("Size", "{wanted.size}")
  tab.click(wanted.weight.name)
  tab.click(wanted.opening.name)
}

// The button has another label for each drop of a pair.
pub fn drop_next(tab: BrowserTab) { tab.click(css(".go button")) }

// Sets both shells of a try, and leaves the controls on the second.
pub fn plan(tab: BrowserTab, first: Str, second: Str) {
  for index, label in [first, second] {
    tab.click(css(nth(`[role="tab"]`, index)))
    make(tab, label)
  }
}

// Drops a shell, and skips to the end of its chain.
pub fn drop_shell(tab: BrowserTab, label: Str) {
  make(tab, label)
  drop_next(tab)
  tab.click("Skip")
}

// Drops the next shell, and returns who moved.
pub fn let_fall(tab: BrowserTab, button: Str) -> Text {
  tab.click(button)
  tab.click("Skip")
  takers = tab.texts(css(".diary article:first-of-type .taker"))
  takers.map(text => text.replace(" took it", "")).join(" → ")
}

pub fn homes_shown(tab: BrowserTab) -> List<Text> { tab.texts(css(".crab .home")) }

pub const wave_caption = "Pip didn’t get her shell. A wave puts everyone back."

pub fn caption_shown(tab: BrowserTab) -> Text { tab.texts(css(".caption p")).join("") }

pub fn diary_shown(tab: BrowserTab) -> List<Text> { tab.texts(css(".diary h3")) }

pub fn pool_name(tab: BrowserTab) -> Text { tab.texts(css(".pool-name")).join("") }

pub fn buttons_shown(tab: BrowserTab) -> List<Text> { tab.texts(css(".caption button")) }

pub fn plan_shown(tab: BrowserTab) -> List<Text> { tab.texts(css(".planned b")) }

pub fn forecast_shown(tab: BrowserTab) -> List<Text> { tab.texts(css(".forecast p")) }

// What the notebook hasn't crossed out for this crab.
pub fn still_possible(tab: BrowserTab, name: Str) -> Text {
  tab.texts(css(".card-{name} .choice:not(.ruled-out)")).join(" ")
}

// This is empty while there's no count.
pub fn count_shown(tab: BrowserTab) -> Text { tab.texts(css(".tally")).join("") }

// Each caption in turn, until there's nothing more to skip.
pub fn captions_played(tab: BrowserTab) -> List<Text> {
  var captions = List<Text>()
  while tab.is_visible("Skip") {
    if captions.last() != caption_shown(tab) { captions.push(caption_shown(tab)) }
    wait(850ms)
  }

  captions
}

// Each caption in turn with its count, until the chain ends.
pub fn step_through(tab: BrowserTab) -> List<(Text, Text)> {
  var shown = List<(Text, Text)>()
  while tab.is_visible("Next") {
    shown.push((caption_shown(tab), count_shown(tab)))
    tab.click("Next")
  }

  shown
}

pub fn write_note(tab: BrowserTab, name: Str, label: Str) {
  guess = shape(label)
  tab.click("{name}: size {guess.size}")
  tab.click("{name}: {guess.weight.name}")
  tab.click("{name}: {guess.opening.name}")
}

pub fn write_right_notes(tab: BrowserTab) {
  for rank, name in ["Mabel", "Otto", "Juno", "Bruno"] { write_note(tab, name, first_ideals[rank]) }
}

// With shells to spare, the page asks before it ends the study.
pub fn call_pip_early(tab: BrowserTab) {
  tab.click("Call Pip")
  tab.click("End the study")
}

pub fn begin_storm_early(tab: BrowserTab) {
  tab.click("Wait for the storm")
  tab.click("End the study")
}

// The dialog opens on the level that's being played.
pub fn start_pool(tab: BrowserTab, number: Int, level: Str? = none) {
  tab.click("New pool")
  if level is some(title) { tab.click(title) }
  tab.type("Pool number", "{number}")
  tab.click("Wade in")
}

pub fn replay_first_drop() -> BrowserTab {
  tab = open_tab("/")
  drop_shell(tab, "5 medium oval")
  tab.click("Replay Drop 1")
  tab
}

// Studies the first pool with one shell, and calls Pip. The homes are then these, with their steps
// from ideal: Mabel 5 medium oval (2), Otto 3 light round (2), Juno 6 medium slit (3) and Bruno
// 2 heavy slit (2). Pip asks for Otto's.
pub fn reach_the_task(tab: BrowserTab) {
  drop_shell(tab, "5 medium oval")
  write_right_notes(tab)
  call_pip_early(tab)
}

// Reads the one picture of a shell inside `selector` back into a label, such as "5 light oval".
pub fn shell_drawn(tab: BrowserTab, selector: Str) -> Text {
  art = "{selector} .shell-art"
  weight = tab.attribute(css(art), "class")?.strip_prefix("shell-art weight-")
    else panic("the shell has no weight")
  scale = tab.attribute(css(art), "transform")
      ?.strip_prefix("scale(")
      ?.strip_suffix(")")
      ?.to_float()
    else panic("the shell has no size")
  opening = match tab.attribute(css("{art} .mouth"), "rx") else "" {
    "4" => "slit"
    "11" => "oval"
    "20" => "round"
    else => panic("the shell has no opening")
  }

  "{((scale - 0.36) / 0.07).to_fixed(0)} {weight} {opening}"
}

// The same for each of the siblings that `selector` matches, in order.
pub fn shells_drawn(tab: BrowserTab, selector: Str) -> List<Text> {
  List.filled_by(tab.count(css(selector)), index => shell_drawn(tab, nth(selector, index)))
}

pub fn nth(selector: Str, index: Int) -> Text {
  last_part = selector.cut_last(' ').1 else selector
  "{selector}:nth-child({index + 1} of {last_part})"
}

pub fn place_of(tab: BrowserTab, selector: Str) -> Text {
  style = tab.attribute(css(selector), "style") else panic("it has no style")
  style.cut_text("translate").1 else panic("it has no place")
}
