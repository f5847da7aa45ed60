import test_tabs { BrowserTab, css, wait }

import ./helpers {
  at_menu, figures, logbook, offered, played_to, reload, reopen, run_between, run_for, stored_game,
  unfinished_json, water,
}

with test_tabs

test "Z or its button takes back the last fork and pauses, whether or not the game was running" {
  set_time_limit(2m)
  tab = played_to("Heron Bay", [75, 150], 200)
  expect water(tab) == ["25", "25", "50"]
  if each(false, true) { tab.press("p") }
  if each(false, true) { tab.press("z") } else { tab.click("Take back") }
  wait(1s)
  expect tab.is_visible("Paused") and water(tab) == ["50", "50"]
  expect logbook(tab) == ["Year 1 100 units forked into 50 and 50."]

  // It's at tick 75, so the pulse arrives at tick 102.
  tab.press("p")
  run_for(tab, 26)
  expect offered(tab) == []
  run_between(tab, 26, 27)
  expect offered(tab) == ["1", "49"]
}

test "a held Z takes back one fork, and with none left it does nothing" {
  tab = played_to("Heron Bay", [75, 150], 200)
  tab.key_down("z")
  tab.key_repeat("z")
  tab.key_up("z")
  expect water(tab) == ["50", "50"] and tab.is_enabled("Take back")
  tab.press("z")
  expect water(tab) == ["100"] and tab.is_visible("Year 0 of 100") and tab.is_disabled("Take back")

  tab.press("p")
  run_for(tab, 75)
  tab.press("z")
  expect not tab.is_visible("Paused") and offered(tab) == ["50", "50"]
}

test "the pass that sent the pulse to a fork isn't taken back with it" {
  tab = played_to("Heron Bay", [], 40)
  tab.press("right")
  run_between(tab, 40, 115)
  tab.press("space")
  run_between(tab, 115, 200)
  expect water(tab) == ["50", "50"]
  tab.press("z")
  tab.click("Resume")
  run_for(tab, 115 - 40)
  expect water(tab) == ["100"] and offered(tab) == ["50", "50"]
}

test "taking back the fork that lost the port gives back the port, and takes back the land" {
  set_time_limit(2m)
  tab = played_to("Ochre Gulf", [75, 150, 225], 1080)
  expect tab.texts(css(".trouble")) == ["The port has closed."] and figures(tab)[2] == "12 km²"
  tab.press("z")
  expect water(tab) == ["25", "25", "50"] and figures(tab) == ["0 of 5", "50 units", "1 km²"]
  expect tab.texts(css(".goal-port small")) == ["Ships need one mouth of 30 units."]
  expect logbook(tab)
    == ["Year 2 50 units forked into 25 and 25.", "Year 1 100 units forked into 50 and 50."]
}

fn offers(tab: BrowserTab) -> List<Text> { tab.texts(css(".begin button")) }

const gulf_forks = [75, 150, 234, 1495]

test "a paused game is continued after a reload from just its tick, and finishing it clears it" {
  set_time_limit(5m)
  tab = played_to("Ochre Gulf", gulf_forks, 1700)
  tab.press("p")
  (log, goals) = (logbook(tab), tab.texts(css(".goals li")))
  reload(tab)
  expect stored_game(tab) == unfinished_json("Ochre Gulf", gulf_forks, 1700)
  expect offers(tab) == ["Continue Ochre Gulf, year 23", "Play Heron Bay"]
  reopen(tab, "Continue Ochre Gulf, year 23")
  expect tab.is_visible("Paused") and water(tab) == ["25", "25", "2", "28", "20"]
  expect logbook(tab) == log and tab.texts(css(".goals li")) == goals
  tab.type("Year", "2")
  expect water(tab) == ["50", "50"]

  tab.click("Brisk")
  tab.click("Resume")
  wait(46s)
  expect figures(tab) == ["3 of 5", "30 units", "90 km²"]
  tab.click("Choose a coast")
  expect offers(tab) == ["Play Ochre Gulf"] and tab.is_focused("Play Ochre Gulf")
}

test "a game with a late fork is continued, looked at and taken back" {
  set_time_limit(2m)
  tab = played_to("Heron Bay", [75, 205, 280], 300)
  tab.press("p")
  reload(tab)
  reopen(tab, "Continue Heron Bay, year 4")
  expect water(tab) == ["49", "1", "25", "25"]
  tab.type("Year", "2")
  expect water(tab) == ["50", "50"]
  tab.type("Year", "3")
  expect water(tab) == ["49", "1", "50"]
  tab.press("z")
  expect water(tab) == ["49", "1", "50"]
  expect stored_game(tab) == unfinished_json("Heron Bay", [75, 205], 205)
  tab.press("z")
  expect water(tab) == ["50", "50"] and stored_game(tab) == unfinished_json("Heron Bay", [75], 75)
}

test "a game that's left during the slack is continued with the rest of it" {
  tab = played_to("Heron Bay", [], 130)
  tab.press("p")
  reload(tab)
  reopen(tab, "Continue Heron Bay, year 1")
  tab.press("p")
  run_for(tab, 4)
  expect offered(tab) == ["98", "2"]
  run_between(tab, 4, 5)
  expect offered(tab) == []
}

// A page that's killed has no chance to pause, so this reads what's saved before the reload.
test "a running game is saved at each move and each new year" {
  set_time_limit(3m)
  tab = played_to("Ochre Gulf", gulf_forks[..3], 1494)
  expect stored_game(tab) == unfinished_json("Ochre Gulf", gulf_forks[..3], 1440)
  run_between(tab, 1494, 1495)
  tab.press("space")
  run_between(tab, 1495, 1500)
  expect stored_game(tab) == unfinished_json("Ochre Gulf", gulf_forks, 1495)
  reload(tab)
  reopen(tab, "Continue Ochre Gulf, year 20")
  expect water(tab) == ["25", "25", "2", "28", "20"]
}

test "what's saved follows a pass, a take back, playing from a year and starting over" {
  tab = played_to("Heron Bay", [75, 150], 200)
  tab.press("right")
  expect stored_game(tab)
    == `{"coast":"Heron Bay","moves":[[75,"fork"],[150,"fork"],[200,"pass"]],"ticks":200}`
  tab.press("p")
  tab.press("z")
  tab.type("Year", "0")
  expect stored_game(tab) == unfinished_json("Heron Bay", [75], 75)
  tab.type("Year", "1")
  tab.click("Play from year 1")
  expect stored_game(tab) == unfinished_json("Heron Bay", [], 72)
  tab.press("p")
  tab.click("Start over")
  expect stored_game(tab) == unfinished_json("Heron Bay", [], 0)
}

test "choosing a coast keeps the game, with its history, until another is started" {
  tab = played_to("Heron Bay", [75, 150], 200)
  tab.press("p")
  tab.type("Year", "0")
  tab.click("Choose a coast")
  tab.click("Longshore")
  wait(1s)
  reopen(tab, "Continue Heron Bay, year 2")
  expect water(tab) == ["25", "25", "50"]
  tab.press("z")
  expect water(tab) == ["50", "50"]

  tab.click("Choose a coast")
  tab.click("Longshore")
  tab.click("Play Longshore")
  reload(tab)
  expect offers(tab) == ["Continue Longshore, year 0", "Play Heron Bay"]
}

const other_progress =
  `{"bests":{"Longshore":{"stars":2,"square_km":97}},"pace":"gentle","has_sound":false}`

test "a day's coast can be continued after its day" {
  tab = at_menu(unfinished: unfinished_json("Uncharted 2027-01-09", [75], 750))
  reopen(tab, "Continue Uncharted 2027-01-09, year 10")
  expect water(tab) == ["50", "50"] and figures(tab)[2] == "8 km²"
  expect tab.texts(css(".island")) == ["Limpet", "Plover", "Juniper", "Bittern", "Merlin"]
}

test "a kept game that can't be read or replayed is dropped, and costs no best or setting" {
  set_time_limit(3m)
  day = "Uncharted 2027-01-09"
  (text, is_offered) = each(
    (unfinished_json(day, [75], 750).first_bytes(45).text(), false),
    (unfinished_json("Atlantis", [75], 750), false),
    (unfinished_json(day, [75], 7200), false),
    (unfinished_json(day, [10], 750), true),
    (unfinished_json(day, [75, 751], 750), true),
  )

  tab = at_menu(progress: other_progress, unfinished: text)
  if is_offered {
    reopen(tab, "Continue {day}, year 10")
    expect tab.is_visible("That game was damaged, and can't be continued.")
  }

  expect offers(tab) == ["Play Heron Bay"] and tab.stored(:local, "progress") == other_progress
  expect tab.texts(css(".best")) == ["97 km²"] and tab.attribute("Gentle", "aria-pressed") == "true"
}

test "a game that's started while the kept one is still growing isn't replaced by it" {
  tab = at_menu(unfinished: unfinished_json("Ochre Gulf", gulf_forks, 3000))
  tab.click("Continue Ochre Gulf, year 41")
  tab.click("Play Heron Bay")
  wait(500ms)
  expect tab.texts(css(".calendar")) == ["Heron Bay Year 0 of 100"] and not tab.is_visible("Paused")
}

test "of two tabs' games, the one that was last played is kept" {
  first = played_to("Heron Bay", [75], 100)
  first.press("p")
  second = at_menu()
  expect offers(second)[0] == "Continue Heron Bay, year 1"
  second.click("Longshore")
  second.click("Play Longshore")
  second.press("p")
  second.click("Choose a coast")
  expect offers(second)[0] == "Continue Longshore, year 0"
  first.click("Resume")
  wait(250ms)
  expect offers(second)[0] == "Continue Heron Bay, year 1"
}

test "a game that can't be saved is played undisturbed, and the pause menu says so" {
  tab = played_to("Heron Bay", [], 0)
  tab.set_storage_full(true)
  run_for(tab, 150)
  expect not tab.screen().contains("couldn't")
  tab.press("p")
  expect tab.is_visible("This browser couldn't save the game.")
  tab.set_storage_full(false)
  for _ in 0..2 { tab.press("p") }
  expect not tab.screen().contains("couldn't")
}
