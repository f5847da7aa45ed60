import test_tabs { BrowserTab, css, open_blank_tab, wait }

import ./helpers { run_between, water }

with test_tabs

fn phone(width: Int, height: Int) -> BrowserTab {
  tab = open_blank_tab()
  tab.add_touch_screen()
  tab.resize(width, height)
  tab.visit("/")
  tab.set_frame_rate(4)
  tab
}

// Plays Heron Bay up to tick 75, where 50 and 50 are on offer.
fn play(tab: BrowserTab) {
  tab.tap("Play Heron Bay")
  run_between(tab, 0, 75)
}

// Slides a finger up from near an element's bottom left corner, and says whether that scrolled the
// page or the panel. The toolbar moves with either.
fn slide_scrolls(tab: BrowserTab, target: Str) -> Bool {
  top = tab.bounding_box(css(".toolbar")).y
  y = tab.bounding_box(target).height - 20.0
  tab.finger_down(target, 20.0, y)
  wait(250ms)
  tab.finger_move(target, 20.0, y - 240.0)
  tab.finger_up()
  tab.bounding_box(css(".toolbar")).y != top
}

test "a finger that slides on the map forks once, as it goes down, and the page stays put" {
  tab = phone(390, 664)
  play(tab)
  expect not slide_scrolls(tab, css(".map"))
  expect water(tab) == ["50", "50"]
}

test "a finger that slides on the goals scrolls the page, and forks nothing" {
  tab = phone(390, 664)
  play(tab)
  expect slide_scrolls(tab, css(".goal-islands"))
  expect water(tab) == ["100"]
}
