import test_tabs { css, role, wait }
import time

import ./helpers { at_menu, played_to, reload }

with test_tabs

test "choosing a coast describes it, and Play starts it from year 0 with its own goals" {
  tab = at_menu()
  tab.click("Ochre Gulf")
  expect tab.has_text(css(".chosen"), "thick with mud")
  wait(1s)
  tab.click("Play Ochre Gulf")
  expect tab.texts(css(".calendar")) == ["Ochre Gulf Year 0 of 100"]
  expect tab.texts(css(".goals li")) == [
    "Reach every island 0 of 5 Umber Sienna Rust Madder Clay",
    "Keep a ship channel 100 units Ships need one mouth of 30 units.",
    "Build 115 km² of land 0 km² Many small mouths build the most.",
  ]
}

test "each coast shows its own best result" {
  tab = at_menu(progress: `{"bests":{"Longshore":{"stars":2,"square_km":97}}}`)
  expect tab.texts(css(".coasts button:has(.best)")) == ["Longshore 97 km² ★★★"]
  expect tab.count(css(".lit")) == 2 and tab.is_visible(role(:img, "2 of 3 stars"))
}

test "the page still opens if what it saved is damaged" {
  tab = at_menu(progress: `{"bests":{"Longshore":{"stars":9`)
  expect tab.is_visible("Play Heron Bay") and tab.count(css(".lit")) == 0
}

test "the pace sets how fast the years go by, and is remembered" {
  set_time_limit(120s)
  (pace, year) = each(("Gentle", 2), ("Steady", 4), ("Brisk", 8))
  tab = at_menu()
  tab.click(pace)
  reload(tab)
  tab.click("Play Heron Bay")
  wait(5250ms)
  expect tab.texts(css(".calendar p")) == ["Year {year} of 100"]
}

test "reading the rules pauses the game, from where it can be started over or left" {
  tab = played_to("Heron Bay", [90], 90)
  expect not tab.is_visible(css(".hint"))
  tab.click("How to play")
  expect tab.has_text(css(".rules"), "Year slider") and tab.is_visible("Take back the last fork")
  expect tab.has_text(css(".rules"), "just too late")
  tab.press("z")
  tab.press("p")
  wait(3s)
  tab.click("Got it")
  expect tab.is_visible("Year 1 of 100") and tab.count(css(".water li")) == 2

  tab.click("Start over")
  expect tab.is_visible("Year 0 of 100") and tab.texts(css(".water li")) == ["100"]
  expect tab.texts(css(".logbook li")) == ["Year 0 The river meets the sea."]
  expect tab.is_visible(css(".hint"))
  tab.click("Pause")
  tab.click("Choose a coast")
  expect tab.is_focused("Continue Heron Bay, year 0")
}

test "two tabs share their settings, and neither undoes the other's" {
  (first, second) = (at_menu(), at_menu())
  expect first.attribute("Sound", "aria-pressed") == "true"
  first.click("Sound")
  second.click("Gentle")
  first.reload()
  expect first.attribute("Sound", "aria-pressed") == "false"
  expect first.attribute("Gentle", "aria-pressed") == "true"
}

test "changing a setting loses no best result" {
  tab = at_menu(progress: `{"bests":{"Longshore":{"stars":2,"square_km":97}}}`)
  tab.click(each("Sound", "Gentle"))
  tab.reload()
  expect tab.texts(css(".best")) == ["97 km²"]
}

test "the day's coast can be played" {
  tab = played_to("Uncharted 2027-03-01", [], 0)
  expect tab.texts(css(".goal-islands b")) == ["0 of 5"]
}

test "a menu that's left open overnight offers the new day's coast" {
  tab = at_menu()
  tab.hide()
  wait(24h)
  tab.show()
  expect tab.is_visible("Uncharted 2027-03-02") and not tab.is_visible("Uncharted 2027-03-01")
}

test "a day's coast that's played past midnight is still on the menu afterward" {
  tab = played_to("Uncharted 2027-03-01", [], 0)
  tab.hide()
  wait(24h)
  tab.show()
  tab.click("Choose a coast")
  expect tab.texts(css(".chosen b")) == ["Uncharted 2027-03-01"]
}

test "whenever a player comes back, the menu lists today's coast and the one that Play names" {
  set_time_limit(2m)
  tab = at_menu()
  name = each("Longshore", "Uncharted 2027-03-01")
  was_playing = each(false, true)
  tab.click(name)
  if was_playing { tab.click("Play {name}") }
  tab.hide()
  wait(each(14h, 15h + 1m, 60h))
  tab.show()
  if was_playing { tab.click("Choose a coast") }

  listed = tab.texts(css(".coasts b"))
  expect Set.of(listed).size == listed.size
  expect listed.filter(other => other.starts_with("Uncharted") and other != name).size <= 1
  expect listed.has("Uncharted {time.date(Clock.now())}")
  expect tab.texts(css(".chosen b")) == [name] and tab.is_visible("Play {name}")
}
