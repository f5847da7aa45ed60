import test_tabs { css, wait }

import ./helpers { figures, logbook, offer, played_to, run_between, run_for, water }

with test_tabs

test "Z or its button takes back the last fork and pauses, whether or not the game was running" {
  set_time_limit(2m)
  tab = played_to("Heron Bay", [75, 150], 200)
  expect water(tab) == ["25", "25", "50"]
  if each(false, true) { tab.press("p") }
  if each(false, true) { tab.press("z") } else { tab.click("Take back") }
  wait(1s)
  expect tab.is_visible("Paused") and water(tab) == ["50", "50"]
  expect logbook(tab) == ["Year 1 100 units forked into 50 and 50."]

  // It's at tick 75, so the pulse arrives at tick 102.
  tab.press("p")
  run_for(tab, 26)
  expect offer(tab) == []
  run_between(tab, 26, 27)
  expect offer(tab) == ["1", "49"]
}

test "a held Z takes back one fork, and with none left it does nothing" {
  tab = played_to("Heron Bay", [75, 150], 200)
  tab.key_down("z")
  tab.key_repeat("z")
  tab.key_up("z")
  expect water(tab) == ["50", "50"] and tab.is_enabled("Take back")
  tab.press("z")
  expect water(tab) == ["100"] and tab.is_visible("Year 0 of 100") and tab.is_disabled("Take back")

  tab.press("p")
  run_for(tab, 75)
  tab.press("z")
  expect not tab.is_visible("Paused") and offer(tab) == ["50", "50"]
}

test "the pass that sent the pulse to a fork isn't taken back with it" {
  tab = played_to("Heron Bay", [], 40)
  tab.press("right")
  run_between(tab, 40, 115)
  tab.press("space")
  run_between(tab, 115, 200)
  expect water(tab) == ["50", "50"]
  tab.press("z")
  tab.click("Resume")
  run_for(tab, 115 - 40)
  expect water(tab) == ["100"] and offer(tab) == ["50", "50"]
}

test "taking back the fork that lost the port gives back the port, and takes back the land" {
  set_time_limit(2m)
  tab = played_to("Ochre Gulf", [75, 150, 225], 1080)
  expect tab.texts(css(".trouble")) == ["The port has closed."] and figures(tab)[2] == "12 km²"
  tab.press("z")
  expect water(tab) == ["25", "25", "50"] and figures(tab) == ["0 of 5", "50 units", "1 km²"]
  expect tab.texts(css(".goal-port small")) == ["Ships need one mouth of 30 units."]
  expect logbook(tab)
    == ["Year 2 50 units forked into 25 and 25.", "Year 1 100 units forked into 50 and 50."]
}
