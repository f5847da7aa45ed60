import test_tabs { css, role, wait }
import time

import ./helpers { at_menu, played_to }

with test_tabs

test "choosing a coast describes it, and Play starts it from year 0 with its own goals" {
  tab = at_menu()
  tab.click("Ochre Gulf")
  expect tab.has_text(css(".chosen"), "thick with mud")
  wait(1s)
  tab.click("Play Ochre Gulf")
  expect tab.texts(css(".calendar")) == ["Ochre Gulf Year 0 of 100"]
  expect tab.texts(css(".goals li")) == [
    "Reach every island 0 of 5 Umber Sienna Rust Madder Clay",
    "Keep a ship channel 100 units Ships need one mouth of 30 units.",
    "Build 115 km² of land 0 km² Many small mouths build the most.",
  ]
}

test "each coast shows its own best result" {
  tab = at_menu(progress: `{"bests":{"Longshore":{"stars":2,"square_km":97}}}`)
  expect tab.texts(css(".coasts button:has(.best)")) == ["Longshore 97 km² ★★★"]
  expect tab.count(css(".lit")) == 2 and tab.is_visible(role(:img, "2 of 3 stars"))
}

test "the day's coast can be played" {
  tab = played_to("Uncharted 2027-03-01", [], 0)
  expect tab.texts(css(".goal-islands b")) == ["0 of 5"]
}

test "a menu that's left open overnight offers the new day's coast" {
  tab = at_menu()
  tab.hide()
  wait(24h)
  tab.show()
  expect tab.is_visible("Uncharted 2027-03-02") and not tab.is_visible("Uncharted 2027-03-01")
}

test "a day's coast that's played past midnight is still on the menu afterward" {
  tab = played_to("Uncharted 2027-03-01", [], 0)
  tab.hide()
  wait(24h)
  tab.show()
  tab.click("Choose a coast")
  expect tab.texts(css(".chosen b")) == ["Uncharted 2027-03-01"]
}

test "whenever a player comes back, the menu lists today's coast and the one that Play names" {
  set_time_limit(2m)
  tab = at_menu()
  name = each("Longshore", "Uncharted 2027-03-01")
  was_playing = each(false, true)
  tab.click(name)
  if was_playing { tab.click("Play {name}") }
  tab.hide()
  wait(each(14h, 15h + 1m, 60h))
  tab.show()
  if was_playing { tab.click("Choose a coast") }

  listed = tab.texts(css(".coasts b"))
  expect Set.of(listed).size == listed.size
  expect listed.filter(other => other.starts_with("Uncharted") and other != name).size <= 1
  expect listed.has("Uncharted {time.date(Clock.now())}")
  expect tab.texts(css(".chosen b")) == [name] and tab.is_visible("Play {name}")
}
