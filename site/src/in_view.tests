// A chain plays in full view, on any screen.
import test_tabs { BrowserTab, css, open_tab, wait }
import ./player { caption_shown }

with test_tabs

data Screen { width: Int, height: Int }

fn expect_in_view(tab: BrowserTab, screen: Screen) {
  for box in tab.bounding_boxes(css(".pool, .crab, .speech, .caption, .caption :is(p, button)")) {
    expect box.x >= 0.0 and box.x + box.width <= F64(screen.width)
    expect box.y >= 0.0 and box.y + box.height <= F64(screen.height)
  }

  expect tab.is_visible("Skip") and not tab.overflows_horizontally(css("html"))
}

test "on a small screen, a drop and its replay each show the pool, the caption and Skip" {
  set_time_limit(120s)
  (width, height) = each((844, 390), (568, 320), (667, 375), (1024, 600), (320, 568))
  tab = open_tab("/?pool=reef-7")
  tab.resize(width, height)
  for start in ["Drop it", "Replay Drop 1"] {
    tab.click(start)
    wait(3s)
    expect caption_shown(tab) == "Otto, Juno, Sage, Coco and Finn inspect the new shell."
    expect tab.count(css(".crab")) == 8
    expect_in_view(tab, Screen { width, height })
    tab.click("Skip")
  }
}
