import test_tabs { css, wait }

import ./helpers {
  at_menu, figures, forks_json, gulf_forks, heron_bay_best, logbook, offer, played_out, played_to,
  progress_json, reload, reopen, run_between, run_for, saved_picture, stored_unfinished,
  unfinished_json, water, ways_to_begin,
}

with test_tabs

test "a paused game is continued after a reload from just its tick, and finishing it clears it" {
  set_time_limit(5m)
  tab = played_to("Ochre Gulf", gulf_forks, 1700)
  tab.press("p")
  (log, goals) = (logbook(tab), tab.texts(css(".goals li")))
  reload(tab)
  expect stored_unfinished(tab) == unfinished_json("Ochre Gulf", gulf_forks, 1700)
  expect ways_to_begin(tab) == ["Continue Ochre Gulf, year 23", "Play Heron Bay"]
  reopen(tab, "Continue Ochre Gulf, year 23")
  expect tab.is_visible("Paused") and water(tab) == ["25", "25", "2", "28", "20"]
  expect logbook(tab) == log and tab.texts(css(".goals li")) == goals
  tab.type("Year", "2")
  expect water(tab) == ["50", "50"]

  tab.click("Brisk")
  tab.click("Resume")
  wait(46s)
  expect figures(tab) == ["3 of 5", "30 units", "90 km²"]
  tab.click("Choose a coast")
  expect ways_to_begin(tab) == ["Play Ochre Gulf"] and tab.is_focused("Play Ochre Gulf")
}

test "a game with a late fork is continued, looked at and taken back" {
  set_time_limit(2m)
  tab = played_to("Heron Bay", [75, 205, 280], 300)
  tab.press("p")
  reload(tab)
  reopen(tab, "Continue Heron Bay, year 4")
  expect water(tab) == ["49", "1", "25", "25"]
  tab.type("Year", "2")
  expect water(tab) == ["50", "50"]
  tab.type("Year", "3")
  expect water(tab) == ["49", "1", "50"]
  tab.press("z")
  expect water(tab) == ["49", "1", "50"]
  expect stored_unfinished(tab) == unfinished_json("Heron Bay", [75, 205], 205)
  tab.press("z")
  expect water(tab) == ["50", "50"]
    and stored_unfinished(tab) == unfinished_json("Heron Bay", [75], 75)
}

test "a game that's left during the slack is continued with the rest of it" {
  tab = played_to("Heron Bay", [], 130)
  tab.press("p")
  reload(tab)
  reopen(tab, "Continue Heron Bay, year 1")
  tab.press("p")
  run_for(tab, 4)
  expect offer(tab) == ["98", "2"]
  run_between(tab, 4, 5)
  expect offer(tab) == []
}

test "a day's coast can be continued after its day" {
  tab = at_menu(unfinished: unfinished_json("Uncharted 2027-01-09", [75], 750))
  reopen(tab, "Continue Uncharted 2027-01-09, year 10")
  expect water(tab) == ["50", "50"] and figures(tab)[2] == "8 km²"
  expect tab.texts(css(".island")) == ["Limpet", "Plover", "Juniper", "Bittern", "Merlin"]
}

const other_progress =
  `{"bests":{"Longshore":{"stars":2,"square_km":97}},"pace":"gentle","has_sound":false}`

test "an unfinished game that can't be read or replayed is dropped, and costs no best or setting" {
  set_time_limit(3m)
  day = "Uncharted 2027-01-09"
  (text, is_offered) = each(
    (unfinished_json(day, [75], 750).first_bytes(45).text(), false),
    (unfinished_json("Atlantis", [75], 750), false),
    (unfinished_json(day, [75], 7200), false),
    (unfinished_json(day, [10], 750), true),
    (unfinished_json(day, [75, 751], 750), true),
  )

  tab = at_menu(progress: other_progress, unfinished: text)
  if is_offered {
    reopen(tab, "Continue {day}, year 10")
    expect tab.is_visible("That game was damaged, and can't be continued.")
  }

  expect ways_to_begin(tab) == ["Play Heron Bay"]
    and tab.stored(:local, "progress") == other_progress
  expect tab.texts(css(".best")) == ["97 km²"] and tab.attribute("Gentle", "aria-pressed") == "true"
}

test "a game that's started while the unfinished one is still growing isn't replaced by it" {
  tab = at_menu(unfinished: unfinished_json("Ochre Gulf", gulf_forks, 3000))
  tab.click("Continue Ochre Gulf, year 41")
  tab.click("Play Heron Bay")
  wait(500ms)
  expect tab.texts(css(".calendar")) == ["Heron Bay Year 0 of 100"] and not tab.is_visible("Paused")
}

test "a best opens with the stars and land that are stored for it" {
  set_time_limit(3m)
  tab = at_menu(progress: progress_json("Heron Bay", heron_bay_best))
  reopen(tab, "See your best")
  expect tab.has_text(css("hgroup p"), "2 of 3 stars") and figures(tab)[2] == "87 km²"
}

test "a best keeps a late fork" {
  set_time_limit(3m)
  tab = played_out("Heron Bay", [75, 205, 280])
  reload(tab)
  reopen(tab, "See your best")
  expect tab.has_text(css("hgroup p"), "1 of 3 stars")
  expect figures(tab)[0] == "2 of 3" and figures(tab)[2] == "84 km²"
  tab.type("Year", "3")
  expect water(tab) == ["49", "1", "50"]
}

test "a best can be seen again, watched and played from, and stays until it's beaten" {
  set_time_limit(5m)
  tab = played_out("Heron Bay", [75, 150])
  picture = saved_picture(tab)
  tab.click("Next: The Scatters")
  reload(tab)
  reopen(tab, "See your best")
  expect tab.texts(css("hgroup p"))
    == ["2 of 3 stars, with 3 mouths at its height. It's your best on Heron Bay."]
  expect figures(tab) == ["3 of 3", "50 units", "87 km²"]
  tab.click("Watch it grow")
  wait(10s)
  expect tab.is_visible(css("#portrait")) and saved_picture(tab) == picture
  tab.click("Choose a coast")
  expect tab.is_visible("Continue The Scatters, year 0")

  reopen(tab, "See your best")
  tab.click("Brisk")
  tab.type("Year", "2")
  tab.click("Play from year 2")
  expect stored_unfinished(tab) == unfinished_json("Heron Bay", [75], 144)
  expect water(tab) == ["50", "50"]
  wait(59s)
  expect tab.texts(css("hgroup p")) == ["1 of 3 stars, with 2 mouths at its height."]
  expect figures(tab)[2] == "74 km²"
  tab.click("Choose a coast")
  reopen(tab, "See your best")
  expect figures(tab)[2] == "87 km²"
}

test "a best whose moves are damaged, or give another score, stays but doesn't open" {
  set_time_limit(3m)
  moves = each("42".text(), forks_json([10, 75, 150]), forks_json([75]))
  saved =
    progress_json("Heron Bay", heron_bay_best.replace(forks_json([75, 150]), moves), pace: "gentle")
  tab = at_menu(progress: saved)
  reopen(tab, "See your best")
  expect tab.is_visible("That game was damaged, and can't be shown. It still counts.")
  expect tab.texts(css(".best")) == ["87 km²"] and tab.stored(:local, "progress") == saved
}
