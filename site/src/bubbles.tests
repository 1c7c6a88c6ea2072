// While crabs inspect a shell, no bubble covers another crab's face or words.
import test_tabs { BrowserTab, css, open_blank_tab, wait }
import ./player { make }

with test_tabs

pub fn expect_clear_bubbles(tab: BrowserTab) {
  if tab.count(css(".speech")) == 0 { return }

  // A crab's own bubble is under its feet, and takes the place of its tag.
  kept_clear = tab.bounding_boxes(css(".crab :is(.eyes, .body), .tag:not(.covered), .vacant-label"))
  bubbles = tab.bounding_boxes(css(".speech rect"))
  for index, bubble in bubbles {
    expect not kept_clear.any(box => box.overlaps(bubble))
    expect not bubbles[..index].any(box => box.overlaps(bubble))
  }
}

// Every crab but Pip inspects these shells.
test "no bubble covers a neighbor, at any step of a chain" {
  set_time_limit(120s)
  (pool, dropped) = each(("reef-13", "5 light slit"), ("cove-5", "5 medium oval"))
  tab = open_blank_tab()
  tab.set_reduced_motion(true)
  tab.visit("/?pool={pool}")
  make(tab, dropped)
  tab.click("Drop it")
  wait(1s)
  expect tab.count(css(".speech")) >= 6
  while tab.is_visible("Skip") {
    for (width, height) in [(390, 700), (844, 390), (1440, 900)] {
      tab.resize(width, height)
      expect_clear_bubbles(tab)
    }

    // That's how long it is until the next shell is inspected.
    wait(4100ms)
  }
}
