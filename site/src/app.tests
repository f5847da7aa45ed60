import test_tabs { css, wait }

import ./helpers { at_menu, figures, played_to, true_scale }

with test_tabs

// README.md gives this as its example.
test "a first game that's left alone ends in two minutes, with a modest delta" {
  set_time_limit(5m)
  tab = at_menu()
  tab.click("Play Heron Bay")
  wait(2m)
  expect tab.texts(css("hgroup h2")) == ["A modest delta"]
  expect tab.texts(css("hgroup p"))
    == ["1 of 3 stars, with 1 mouth at its height. It's your best on Heron Bay."]
  expect figures(tab) == ["1 of 3", "100 units", "54 km²"]
}

test "reading the rules pauses the game, from where it can be started over or left" {
  tab = played_to("Heron Bay", [90], 90)
  expect not tab.is_visible(css(".hint"))
  tab.click("How to play")
  expect tab.has_text(css(".rules"), "Year slider") and tab.is_visible("Take back the last fork")
  expect tab.has_text(css(".rules"), "just too late")
  tab.press("z")
  tab.press("p")
  wait(3s)
  tab.click("Got it")
  expect tab.is_visible("Year 1 of 100") and tab.count(css(".water li")) == 2

  tab.click("Start over")
  expect tab.is_visible("Year 0 of 100") and tab.texts(css(".water li")) == ["100"]
  expect tab.texts(css(".logbook li")) == ["Year 0 The river meets the sea."]
  expect tab.is_visible(css(".hint"))
  tab.click("Pause")
  tab.click("Choose a coast")
  expect tab.is_focused("Continue Heron Bay, year 0")
}

test "nothing that a person might press breaks the page" {
  set_time_limit(5m)
  tab = played_to("Heron Bay", [], 0, device: true_scale)
  tab.run_random_steps(40)
}
