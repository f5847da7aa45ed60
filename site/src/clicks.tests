// The second after a click, in which another can't cost the unfinished game.
import test_tabs { BrowserTab, css, wait }

import ./helpers {
  at_menu, heron_bay_best, played_to, progress_json, reopen, stored_unfinished, unfinished_json,
  water,
}

with test_tabs

const unfinished_game = unfinished_json("Heron Bay", [75, 150], 200)

// Clicks near the top of a button, at its middle or to the `right` of that.
fn click_top(tab: BrowserTab, button: Str, right: F64 = 0.0, down: F64 = 2.0) {
  (box, page) = (tab.bounding_box(button), tab.bounding_box(css("main")))
  tab.point_at(css("main"), box.x - page.x + box.width / 2.0 + right, box.y - page.y + down)
  tab.pointer_down()
  tab.pointer_up()
}

// Heron Bay's row is about 22 pixels below the foot of Play.
fn click_foot_of_play(tab: BrowserTab, right: F64 = 0.0) {
  play = css(".begin button:last-child")
  click_top(tab, play, right: right, down: tab.bounding_box(play).height - 2.0)
}

test "Play ignores a click near another for just a second, which ignored clicks don't prolong" {
  set_time_limit(2m)
  tab = at_menu(unfinished: unfinished_game)
  click_top(tab, "Heron Bay")

  // Nor does a click elsewhere cut it short.
  tab.click("Sound")
  for gap in [0ms, 600ms, 390ms] {
    wait(gap)
    click_foot_of_play(tab)
    expect stored_unfinished(tab) == unfinished_game
  }

  wait(20ms)
  click_foot_of_play(tab)
  expect stored_unfinished(tab) == unfinished_json("Heron Bay", [], 0)
}

test "Play works at once from the keyboard, from elsewhere, and after a click that just missed it" {
  set_time_limit(2m)
  tab = at_menu(unfinished: unfinished_game)
  way = each("keyboard", "elsewhere", "missed")
  click_top(tab, "Heron Bay", down: if way == "missed" { -8.0 } else { 2.0 })
  match way {
    "keyboard" => tab.press_in("Play Heron Bay", "enter")
    "elsewhere" => click_foot_of_play(tab, right: 40.0)
    else => click_foot_of_play(tab)
  }

  expect stored_unfinished(tab) == unfinished_json("Heron Bay", [], 0)
}

test "Next and Play again spare the unfinished game for a second after a click at their spot" {
  set_time_limit(5m)
  unfinished = unfinished_json("Longshore", [75], 200)
  tab = at_menu(progress: progress_json("Heron Bay", heron_bay_best), unfinished: unfinished)
  reopen(tab, "See your best")
  wait(1s)

  // Both buttons are next to this corner, and the keyboard brings them back.
  (button, right) = each(("Play again", 0.95), ("Next: The Scatters", 0.55))
  tab.point_at("Choose a coast", 4.0, 4.0)
  tab.pointer_down()
  tab.pointer_up()
  tab.press_in("See your best", "enter")
  wait(750ms)
  box = tab.bounding_box(button)
  tab.point_at(
    button,
    box.width * right,
    if button == "Play again" { 4.0 } else { box.height - 4.0 },
  )
  for is_spared in [true, false] {
    tab.pointer_down()
    tab.pointer_up()
    expect (stored_unfinished(tab) == unfinished) == is_spared
    wait(500ms)
  }
}

test "a double click that closes How to play from outside it presses nothing that costs the game" {
  set_time_limit(2m)
  tab = at_menu(unfinished: unfinished_game)
  reopen(tab, "Continue Heron Bay, year 2")
  tab.type("Year", "1")
  button = each("Start over", "Play from year 1", "Take back")
  tab.point_at(button, tab.bounding_box(button).width - 8.0, 8.0)
  tab.press_in("How to play", "enter")
  expect tab.is_visible("Got it")
  for is_spared in [true, true, false] {
    tab.pointer_down()
    tab.pointer_up()
    expect not tab.is_visible("Got it") and (stored_unfinished(tab) == unfinished_game) == is_spared
    wait(600ms)
  }
}

test "a double click on Continue doesn't take back a fork, though that button comes under it" {
  set_time_limit(2m)
  (ticks, year) = each((200, 2), (1000, 13))
  text = unfinished_json("Heron Bay", [75, 150], ticks)
  tab = at_menu(unfinished: text)
  button = "Continue Heron Bay, year {year}"
  box = tab.bounding_box(button)
  tab.point_at(button, box.width - 40.0, box.height / 2.0)
  if each(true, false) {
    tab.double_click(button)
  } else {
    for _ in 0..2 {
      tab.pointer_down()
      tab.pointer_up()
      wait(200ms)
    }
  }

  wait(500ms)
  expect tab.bounding_box("Take back").overlaps(box)
  expect water(tab) == ["25", "25", "50"] and stored_unfinished(tab) == text
  tab.click("Take back")
  expect stored_unfinished(tab) == text
  wait(500ms)
  tab.click("Take back")
  expect water(tab) == ["50", "50"]
}

test "two quick clicks on Take back undo two forks" {
  tab = played_to("Heron Bay", [75, 150], 200)
  tab.double_click("Take back")
  expect tab.is_visible("Paused") and water(tab) == ["100"]
}
