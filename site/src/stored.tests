import test_tabs { css, wait }

import ./helpers {
  at_menu, gulf_forks, heron_bay_best, played_to, progress_json, reload, reopen, run_between,
  run_for, stored_unfinished, unfinished_json, water, ways_to_begin,
}

with test_tabs

// A page that's killed has no chance to pause, so this reads what's saved before the reload.
test "a running game is saved at each move and each new year" {
  set_time_limit(3m)
  tab = played_to("Ochre Gulf", gulf_forks[..3], 1494)
  expect stored_unfinished(tab) == unfinished_json("Ochre Gulf", gulf_forks[..3], 1440)
  run_between(tab, 1494, 1495)
  tab.press("space")
  run_between(tab, 1495, 1500)
  expect stored_unfinished(tab) == unfinished_json("Ochre Gulf", gulf_forks, 1495)
  reload(tab)
  reopen(tab, "Continue Ochre Gulf, year 20")
  expect water(tab) == ["25", "25", "2", "28", "20"]
}

test "what's saved follows a pass, a take back, playing from a year and starting over" {
  tab = played_to("Heron Bay", [75, 150], 200)
  tab.press("right")
  expect stored_unfinished(tab)
    == `{"coast":"Heron Bay","moves":[[75,"fork"],[150,"fork"],[200,"pass"]],"ticks":200}`
  tab.press("p")
  tab.press("z")
  tab.type("Year", "0")
  expect stored_unfinished(tab) == unfinished_json("Heron Bay", [75], 75)
  tab.type("Year", "1")
  tab.click("Play from year 1")
  expect stored_unfinished(tab) == unfinished_json("Heron Bay", [], 72)
  tab.press("p")
  tab.click("Start over")
  expect stored_unfinished(tab) == unfinished_json("Heron Bay", [], 0)
}

test "choosing a coast keeps the game, with its history, until another is started" {
  tab = played_to("Heron Bay", [75, 150], 200)
  tab.press("p")
  tab.type("Year", "0")
  tab.click("Choose a coast")
  tab.click("Longshore")
  wait(1s)
  reopen(tab, "Continue Heron Bay, year 2")
  expect water(tab) == ["25", "25", "50"]
  tab.press("z")
  expect water(tab) == ["50", "50"]

  tab.click("Choose a coast")
  tab.click("Longshore")
  tab.click("Play Longshore")
  reload(tab)
  expect ways_to_begin(tab) == ["Continue Longshore, year 0", "Play Heron Bay"]
}

test "of two tabs' games, the one that was last played is kept" {
  first = played_to("Heron Bay", [75], 100)
  first.press("p")
  second = at_menu()
  expect ways_to_begin(second)[0] == "Continue Heron Bay, year 1"
  second.click("Longshore")
  second.click("Play Longshore")
  second.press("p")
  second.click("Choose a coast")
  expect ways_to_begin(second)[0] == "Continue Longshore, year 0"
  first.click("Resume")
  wait(250ms)
  expect ways_to_begin(second)[0] == "Continue Heron Bay, year 1"
}

test "a game that can't be saved is played undisturbed, and the pause menu says so" {
  tab = played_to("Heron Bay", [], 0)
  tab.set_storage_full(true)
  run_for(tab, 150)
  expect not tab.screen().contains("couldn't")
  tab.press("p")
  expect tab.is_visible("This browser couldn't save the game.")
  tab.set_storage_full(false)
  for _ in 0..2 { tab.press("p") }
  expect not tab.screen().contains("couldn't")
}

test "a worse game doesn't replace the best, even one that another tab has just saved" {
  set_time_limit(5m)
  tab = played_to("Heron Bay", [], 0)
  tab.click("Brisk")
  wait(59s)
  tab.store(
    :local,
    "progress",
    `{"bests":{"Heron Bay":{"stars":3,"square_km":111}},"pace":"brisk"}`,
    is_heard: false,
  )
  wait(1s)
  expect tab.texts(css("hgroup")) == ["A modest delta 1 of 3 stars, with 1 mouth at its height."]

  // Leaving while the portrait is still being made is no trouble.
  tab.click("Choose a coast")
  wait(1s)
  expect tab.texts(css(".best")) == ["111 km²"]
}

test "a game that went back is a best with the moves that remained, and replaces one with no moves" {
  set_time_limit(3m)
  tab = at_menu(
    progress: progress_json("Heron Bay", `{"stars":1,"square_km":99}`),
    unfinished: unfinished_json("Heron Bay", [75, 150, 7113], 7190),
  )
  expect tab.texts(css(".best")) == ["99 km²"] and not tab.is_visible("See your best")
  reopen(tab, "Continue Heron Bay, year 99")
  tab.press("z")
  tab.press("p")
  wait(4s)
  expect (tab.stored(:local, "progress") else "").contains(heron_bay_best)
  tab.click("Choose a coast")
  expect tab.is_visible("See your best")
  tab.click("Longshore")
  expect not tab.is_visible("See your best")
}

test "the page still opens if what it saved is damaged" {
  tab = at_menu(progress: `{"bests":{"Longshore":{"stars":9`)
  expect tab.is_visible("Play Heron Bay") and tab.count(css(".lit")) == 0
}

test "two tabs share their settings, and neither undoes the other's" {
  (first, second) = (at_menu(), at_menu())
  expect first.attribute("Sound", "aria-pressed") == "true"
  first.click("Sound")
  second.click("Gentle")
  first.reload()
  expect first.attribute("Sound", "aria-pressed") == "false"
  expect first.attribute("Gentle", "aria-pressed") == "true"
}

test "changing a setting loses no best result" {
  tab = at_menu(progress: `{"bests":{"Longshore":{"stars":2,"square_km":97}}}`)
  tab.click(each("Sound", "Gentle"))
  tab.reload()
  expect tab.texts(css(".best")) == ["97 km²"]
}
