// The half second after a click, in which a pointer can't fork.
import test_tabs { css, wait }

import ./helpers {
  at_menu, offer, phone, played_out, played_to, press_with, reopen, unfinished_json, water,
}

with test_tabs

const live_map = css(".map")

test "a double click on Resume forks nothing, and a later press on the map does" {
  tab = played_to("Heron Bay", [], 75)
  tab.press("p")
  expect offer(tab) == ["50", "50"]
  tab.set_frame_rate(10)
  tab.double_click("Resume")
  expect not tab.is_visible("Paused") and water(tab) == ["100"]
  wait(600ms)
  shown = offer(tab)
  tab.click(live_map)
  expect shown.size == 2 and water(tab) == shown
}

test "a second click on Start over forks nothing at the brisk pace" {
  tab = played_to("Heron Bay", [], 75)
  tab.press("p")
  tab.click("Brisk")
  tab.click("Start over")

  // The 36th tick is due at just 300 ms, where rounding could leave it out.
  tab.set_frame_rate(1000)
  wait(301ms)
  expect offer(tab) == ["10", "90"]
  tab.pointer_down()
  tab.pointer_up()
  expect water(tab) == ["100"]
}

test "the map ignores presses for just half a second after Resume or Start over" {
  set_time_limit(5m)
  tab = played_to("Heron Bay", [], 75)
  tab.press("p")
  tab.click(each("Gentle", "Steady", "Brisk"))
  is_finger = each(false, true)
  press_with(tab, is_finger, each("Resume", "Start over"))

  // The presses that are ignored don't make the wait any longer.
  tab.set_frame_rate(100)
  for gap in [0ms, 250ms, 240ms] {
    wait(gap)
    press_with(tab, is_finger, live_map)
    expect water(tab) == ["100"]
  }

  // At some paces the pulse is still on its way, and then there's nothing to fork.
  wait(20ms)
  shown = offer(tab)
  press_with(tab, is_finger, live_map)
  expect water(tab) == if shown.is_empty() { ["100"] } else { shown }
}

test "Space and the Fork button work at once after Resume is clicked" {
  tab = played_to("Heron Bay", [], 75)
  tab.press("p")
  tab.click("Resume")
  if each(true, false) { tab.press("space") } else { tab.click("Fork") }
  expect water(tab) == ["50", "50"]
}

test "the map works at once after resuming with a key" {
  tab = played_to("Heron Bay", [], 75)
  tab.press("p")
  if each(false, true) {
    // The half second doesn't outlast another pause.
    tab.click("Resume")
    tab.press("p")
  }

  tab.press(each("p", "enter"))
  tab.click(live_map)
  expect water(tab) == ["50", "50"]
}

test "just after Play is tapped, the map and the Fork button fork nothing, but Space does" {
  set_time_limit(2m)
  tab = at_menu(device: phone(390, 664))
  tab.tap("Brisk")
  tab.set_frame_rate(20)
  tab.tap("Play Heron Bay")
  wait(300ms)
  shown = offer(tab)
  for target in [css(".map"), "Fork"] { tab.tap(target) }
  tab.finger_down("Fork", 8.0, 8.0)
  tab.finger_up()
  expect water(tab) == ["100"] and shown.size == 2

  way = each("space", css(".map"), "Fork")
  if way != "space" { wait(210ms) }
  later = offer(tab)
  if way == "space" { tab.press(way) } else { tab.tap(way) }
  expect water(tab) == later
}

test "just after Play from year is tapped, the map and the Fork button fork nothing" {
  tab = played_to("Heron Bay", [], 75, device: phone(390, 664))
  tab.press("p")
  tab.type("Year", "1")
  tab.set_frame_rate(20)
  tab.tap("Play from year 1")
  wait(450ms)
  for target in [css(".map"), "Fork"] { tab.tap(target) }
  expect water(tab) == ["100"]
  wait(100ms)
  shown = offer(tab)
  tab.tap("Fork")
  expect water(tab) == shown
}

test "just after Next or Play again is clicked, the map and the Fork button fork nothing" {
  set_time_limit(3m)
  tab = played_out("Heron Bay", [75, 150])
  tab.click("Brisk")
  tab.click(each("Next: The Scatters", "Play again"))
  wait(250ms)
  for target in [css(".map"), "Fork"] { tab.click(target) }
  expect water(tab) == ["100"]
  tab.press("space")
  expect water(tab) == ["4", "96"]
}

test "a second click forks nothing where scrolling brings the Fork button under the first" {
  set_time_limit(2m)
  tab = played_to("Heron Bay", [], 75, device: phone(390, 664))
  tab.tap("Brisk")
  tab.press("p")
  button = each("Resume", "Start over")
  fork = tab.bounding_box("Fork")
  tab.scroll_by(css(".map"), 0.0, tab.bounding_box(button).y - fork.y - 10.0)
  tab.set_frame_rate(20)
  wait(250ms)
  expect tab.bounding_box(button).overlaps(fork)
  tab.click(button)
  wait(300ms)
  expect tab.bounding_box("Fork") == fork and offer(tab).size == 2
  tab.pointer_down()
  tab.pointer_up()
  expect water(tab) == ["100"]
}

test "just after Start over the Fork button works, and so does the map if Enter pressed it" {
  set_time_limit(2m)
  tab = played_to("Heron Bay", [], 75)
  tab.press("p")
  tab.click("Brisk")
  is_clicked = each(true, false)
  if is_clicked { tab.click("Start over") } else { tab.press_in("Start over", "enter") }

  // The 30th tick is due at just 250 ms, where rounding could leave it out.
  wait(250ms)
  shown = offer(tab)
  expect shown.size == 2
  tab.click(live_map)
  if is_clicked {
    expect water(tab) == ["100"]
    tab.click("Fork")
  }

  expect water(tab) == shown
}

test "the half second after Continue goes on when the game is resumed with P" {
  tab = at_menu(unfinished: unfinished_json("Heron Bay", [], 75))
  reopen(tab, "Continue Heron Bay, year 1")
  tab.press("p")
  for target in [live_map, "Fork"] { tab.click(target) }
  expect water(tab) == ["100"] and offer(tab) == ["50", "50"]
  wait(250ms)
  tab.click(live_map)
  expect water(tab) == ["65", "35"]
}
