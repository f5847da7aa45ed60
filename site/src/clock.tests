import test_tabs { css, wait }

import ./helpers { at_menu, offer, played_to, reload, stored_unfinished, unfinished_json }

with test_tabs

test "the pace sets how fast the years go by, and is remembered" {
  set_time_limit(120s)
  (pace, year) = each(("Gentle", 2), ("Steady", 4), ("Brisk", 8))
  tab = at_menu()
  tab.click(pace)
  reload(tab)
  tab.click("Play Heron Bay")
  wait(5250ms)
  expect tab.texts(css(".calendar p")) == ["Year {year} of 100"]
}

test "the game stands still while it's paused, and pauses when the tab is left" {
  tab = played_to("Heron Bay", [], 54)
  tab.press("p")
  wait(3s)
  expect offer(tab) == ["28", "72"]
  tab.click("Resume")
  expect not tab.is_visible("Paused") and tab.is_focused("Fork")
  tab.hide()
  tab.show()
  expect tab.is_visible("Paused")
}

test "a frame that takes a whole second counts as a quarter of one" {
  tab = played_to("Heron Bay", [], 0)
  tab.set_frame_rate(1)
  wait(3s)
  expect offer(tab) == ["19", "81"]
  tab.press("p")
  expect stored_unfinished(tab) == unfinished_json("Heron Bay", [], 45)
}
