import test_tabs { css, open_tab, wait }

with test_tabs

test "the player is warned before stopping the ships, and the port closes ten years later" {
  set_time_limit(180s)
  tab = open_tab("/")
  tab.click("Ochre Gulf")
  tab.set_frame_rate(4)
  tab.click("Play Ochre Gulf")

  // Each press comes halfway through a sweep. This coast's ships need 30 units.
  for _ in 0..2 {
    wait(1250ms)
    expect tab.is_visible("now, to split like this")
    tab.press("space")
  }

  wait(1250ms)
  expect tab.is_visible("would stop the ships") and tab.texts(css(".water .deep")) == ["50"]
  tab.press("space")
  expect tab.texts(css(".water li")) == ["25", "25", "25", "25"]

  wait(2500ms)
  expect tab.texts(css(".trouble")) == ["No mouth has 30. Ships leave in 8 years!"]
  expect tab.has_text(css(".logbook"), "The ships are waiting.")
  wait(9250ms)
  expect tab.texts(css(".trouble")) == ["No mouth has 30. Ships leave in 1 year!"]
  wait(250ms)
  expect tab.texts(css(".trouble")) == ["The port has closed."]
  expect tab.texts(css(".logbook li"))[0] == "Year 13 The ships gave up, and the port has closed."
}

test "a port that lasts the game isn't shown as in trouble, even if ships were waiting" {
  set_time_limit(5m)
  tab = open_tab("/")
  tab.click("Ochre Gulf")
  tab.click("Brisk")
  tab.set_frame_rate(4)
  tab.click("Play Ochre Gulf")

  // In the last seven years, seven presses leave no mouth of 30 units.
  wait(55500ms)
  for _ in 0..7 {
    wait(500ms)
    tab.press("space")
  }

  expect tab.texts(css(".trouble")) == ["No mouth has 30. Ships leave in 10 years!"]
  wait(2s)
  expect tab.has_text(css(".goal-port.won"), "The port stayed open.")
  expect tab.texts(css(".trouble")) == []
}
