// Where a finger that slides scrolls the page, and where it forks.
import test_tabs { BrowserTab, css, wait }

import ./helpers { at_menu, phone, played_to, water }

with test_tabs

// Slides a finger up from near an element's bottom left corner, and says whether that scrolled the
// page or the panel. The toolbar moves with either.
fn slide_scrolls(tab: BrowserTab, target: Str, pixels: F64 = 240.0) -> Bool {
  top = tab.bounding_box(css(".toolbar")).y

  // A step can't name a disabled button, so the spot is measured from the page's corner.
  (box, page) = (tab.bounding_box(target), tab.bounding_box(css("main")))
  (x, y) = (box.x - page.x + 20.0, box.y - page.y + box.height - 20.0)
  tab.finger_down(css("main"), x, y)
  wait(250ms)
  tab.finger_move(css("main"), x, y - pixels)
  tab.finger_up()
  tab.bounding_box(css(".toolbar")).y != top
}

test "a finger that slides on the map forks once, as it goes down, and the page stays put" {
  tab = played_to("Heron Bay", [], 75, device: phone(390, 664))
  expect not slide_scrolls(tab, css(".map"))
  expect water(tab) == ["50", "50"]
}

test "a finger that slides on the goals scrolls the page, and forks nothing" {
  tab = played_to("Heron Bay", [], 75, device: phone(390, 664))
  expect slide_scrolls(tab, css(".goal-islands"))
  expect water(tab) == ["100"]
}

test "a slide scrolls unless it starts on something that forks, while the game is running" {
  set_time_limit(5m)
  tab = played_to("Heron Bay", [], 75, device: phone(390, 664))
  is_paused = each(false, true)
  if is_paused { tab.press("p") }

  (target, is_for_forking) = each(
    (css(".map"), true),
    (css("#fork"), true),
    (css(".pass"), false),
    (css(".calendar"), false),
  )

  forks = is_for_forking and not is_paused
  expect slide_scrolls(tab, target) == not forks
  expect water(tab) == if forks { ["50", "50"] } else { ["100"] }
}

test "on a phone that's on its side, the panel scrolls from the goals but not from Fork" {
  tab = played_to("Heron Bay", [], 75, device: phone(740, 360))
  expect not slide_scrolls(tab, "Fork", pixels: 80.0) and water(tab) == ["50", "50"]
  expect slide_scrolls(tab, css(".goal-islands"), pixels: 80.0)
}

test "the map behind the menu scrolls the page" {
  expect slide_scrolls(at_menu(device: phone(390, 664)), css(".map"))
}
